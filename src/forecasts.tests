import server/private_rows { Private }
import ./acknowledgments { max_compared_in_write }
import ./giving_way { TooMuchWork }
import ./history { Record }
import ./names { Name }
import ./plans
import ./posts { Change, Post }
import ./state { Acknowledgment, Release, Upgrade }

fn put_change(edit state: State, id: Str, shipped_in: Name) {
  post = Post { title: "Tax", kind: :fix, modules: [], action: "Recalculate" }
  state.changes.put(id, Change { post, history: [Record { release: shipped_in, event: :shipped }] })
}

fn acknowledge(edit state: State, change: Str) {
  row = Acknowledgment { version: "", by: "ann", at: Moment.epoch() }
  state.acknowledgments.put(("acme", change), Private("acme", row))
}

// Acme has acknowledged "early", which is in 1.1, and "late", which is in 1.2.
fn example() -> State {
  var state = State {}
  state.releases.put("1.0", Release { branch: "1.x", follows: none, depth: 0 })
  state.releases.put("1.1", Release { branch: "1.x", follows: "1.0", depth: 1 })
  state.releases.put("1.2", Release { branch: "1.x", follows: "1.1", depth: 2 })
  put_change(edit state, "early", shipped_in: "1.1")
  put_change(edit state, "late", shipped_in: "1.2")
  for change in ["early", "late"] { acknowledge(edit state, change) }
  state
}

fn aiming_at(target: Name) -> Outline {
  plans.outline(example().releases, Upgrade { installed: "1.0", target, modules: [] })
}

// Forecasts a move from 1.2 to 1.1, and then makes the move that's given, in this later state.
// Returns the changes that are still acknowledged.
fn kept(take state: State, from: Name = "1.2", to: Name = "1.1") -> List<Text> {
  forecast = Forecast(Frozen.of(example()), "acme", aiming_at("1.2"), aiming_at("1.1"))
  acknowledgments.keep_identical(edit state, "acme", aiming_at(from), aiming_at(to), forecast)
  state.acknowledgments.all().keys().map(key => key.1)
}

test "a forecast that's up to date is followed" { expect kept(example()) == ["early"] }

test "a forecast isn't trusted for a change that was edited since" {
  var state = example()
  put_change(edit state, "early", shipped_in: "1.2")
  put_change(edit state, "late", shipped_in: "1.1")
  expect kept(state) == ["late"]
}

test "entries that were acknowledged after the forecast are compared too" {
  var state = example()
  put_change(edit state, "newer early", shipped_in: "1.1")
  put_change(edit state, "newer late", shipped_in: "1.2")
  for change in ["newer early", "newer late"] { acknowledge(edit state, change) }
  expect kept(state) == ["early", "newer early"]
}

test "a forecast of a different move is ignored" {
  expect kept(example(), from: "1.0") == []
  expect kept(example(), to: "1.2") == ["early", "late"]
}

test "a write gives way if too much was acknowledged since the forecast, until that catches up" {
  var state = example()
  for number in 0..=max_compared_in_write {
    put_change(edit state, "{number}", shipped_in: "1.2")
    expect kept(copy state) == ["early"]
    acknowledge(edit state, "{number}")
  }

  expect kept(copy state) fails TooMuchWork {}

  (before, after) = (aiming_at("1.2"), aiming_at("1.1"))
  earlier = Forecast(Frozen.of(example()), "acme", before, aiming_at(each("1.0", "1.1")))
  forecast = Forecast(Frozen.of(copy state), "acme", before, after, earlier)
  acknowledgments.keep_identical(edit state, "acme", before, after, forecast)
  expect state.acknowledgments.all().keys() == [("acme", "early")]
}
