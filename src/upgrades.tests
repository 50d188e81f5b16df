import tasks
import server/scenarios
import ./history { Record }
import ./names { Name }
import ./posts { Change, Post }
import ./scenes {
  add_client, copied, post_change, record, reversed, set_up_catalog, shipped, with_server,
}
import ./state { Acknowledgment, Release }

test "an administrator changes their client's upgrade, and nobody else does" with scenarios {
  with_server(() => {
    eve = set_up_catalog()
    (acme, bolt) = (add_client(eve, "acme", "1.0", "1.1"), add_client(eve, "bolt", "1.0", "1.1"))
    changed = acme.admin.patch(acme.path, `{"target":"2.2"}`)
    expect changed.text_at("installed") == "1.0" and changed.text_at("target") == "2.2"

    expect acme.admin.patch(acme.path, `{"target":"9.0"}`).text_at("field") == "target"
    expect acme.admin.patch(acme.path, `{"modules":["payrol"]}`).status() == 400
    expect bolt.admin.patch(acme.path, `{"target":"2.0"}`).status() == 404
    expect eve.patch(acme.path, `{"target":"2.0"}`).status() == 403
    expect eve.get(acme.path).body == changed.body
    expect eve.delete("/releases/2.2").status() == 409
  })
}

test "changing the target keeps only the acknowledgments of identical entries" with scenarios {
  with_server(() => {
    eve = set_up_catalog()
    same = post_change(eve, "Same", action: "Recalculate")
    undone = post_change(eve, "Undone", action: "Enable the cache")
    gone = post_change(eve, "Gone", action: "Restart")
    for id in [same, undone, gone] { record(eve, id, "2.0", shipped) }
    record(eve, undone, "2.2", reversed("Drop its table"))
    record(eve, gone, "2.2", reversed())
    record(eve, same, "1.1", copied)

    (acme, bolt) = (add_client(eve, "acme", "1.0", "2.1"), add_client(eve, "bolt", "1.0", "2.1"))
    for client in [acme, bolt] {
      for id in [same, undone, gone] { client.acknowledge(id) }
    }

    acme.set_target("2.2")
    expect acme.is_acknowledged(same) and not acme.is_acknowledged(undone)
    expect acme.send_acknowledgment(gone, bolt.version(gone)).status() == 404

    acme.set_target("2.1")
    expect [same, undone, gone].map(id => acme.is_acknowledged(id)) == [true, false, false]
    expect [same, undone, gone].all(id => bolt.is_acknowledged(id))

    // The copy arrives in another release.
    acme.set_target("1.1")
    expect not acme.is_acknowledged(same)
  })
}

test "saving the same upgrade again drops no acknowledgment" with scenarios {
  with_server(() => {
    eve = set_up_catalog()
    id = post_change(eve, "Tax", action: "Recalculate")
    record(eve, id, "1.1", shipped)
    acme = add_client(eve, "acme", "1.0", "1.1")
    acme.acknowledge(id)

    // An engineer's slip takes the entry out of the notes for a while.
    expect eve.delete("/changes/{id}/history/1.1").status() == 200
    acme.set_target("1.1")
    record(eve, id, "1.1", shipped)
    expect acme.is_acknowledged(id)
  })
}

test "an acknowledgment that races with a new target doesn't outlive its entry" with scenarios {
  with_server(() => {
    eve = set_up_catalog()
    id = post_change(eve, "Cache", action: "Enable the cache")
    record(eve, id, "2.0", shipped)
    record(eve, id, "2.2", reversed("Drop its table"))
    acme = add_client(eve, "acme", "1.0", "2.1")
    seen = acme.version(id)

    (reply, _) = simulate(only: [], () => {
      tasks.all(() => acme.send_acknowledgment(id, seen), () => acme.set_target("2.2"))
    })

    expect reply.status() == 200 or reply.text_at("error") == "changed"
    expect not acme.is_acknowledged(id)
    acme.set_target("2.1")
    expect not acme.is_acknowledged(id)
  })
}

test "two changes of target that race each drop what they should" with scenarios {
  with_server(() => {
    eve = set_up_catalog()
    ids = ["2.0", "2.1", "2.2"].map(release => {
      id = post_change(eve, "Cache", action: "Enable the cache")
      record(eve, id, release, shipped)
      id
    })

    acme = add_client(eve, "acme", "1.0", "2.2")
    for id in ids { acme.acknowledge(id) }

    // Each may be compared against an upgrade that the other has since replaced.
    _ = simulate(only: [], () => {
      tasks.all(() => acme.set_target("2.1"), () => acme.set_target("2.0"))
    })

    acme.set_target("2.2")
    expect ids.map(id => acme.is_acknowledged(id)) == [true, false, false]
  })
}

test "racing changes of upgrade are both saved, with more entries than a write compares"
    with scenarios {
  set_time_limit(5m)
  with_server(() => {
    eve = set_up_catalog()
    acme = add_client(eve, "acme", "1.0", "2.2")
    for number in 0..max_compared_in_write + 2 {
      id = post_change(eve, "{number}", action: "Enable the cache")
      record(eve, id, if number == 0 { "2.2" } else { "2.0" }, shipped)
      acme.acknowledge(id)
    }

    // A write that gives way mustn't use up its request's key.
    ann = acme.admin.with_header("idempotency-key", "ann's change")
    bob = acme.admin.with_header("idempotency-key", "bob's change")
    (new_target, new_modules) = (`{"target":"2.1"}`, `{"modules":["payroll","stock"]}`)
    (first, second) = simulate(only: [], () => {
      tasks.all(() => ann.patch(acme.path, new_target), () => bob.patch(acme.path, new_modules))
    })

    expect first.status() == 200 and ann.patch(acme.path, new_target).body == first.body
    expect second.status() == 200 and bob.patch(acme.path, new_modules).body == second.body
    saved = acme.get()
    expect saved.text_at("target") == "2.1" and saved.int_at("modules.size") == 2

    acme.set_target("2.2")
    left = acme.get("/notes?unacknowledged=true")
    expect left.int_at("items.size") == 1 and left.text_at("items.0.title") == "0"
  })
}

test "whatever fails, a new target and its acknowledgments are saved together" with scenarios {
  with_server(() => {
    eve = set_up_catalog()
    id = post_change(eve, "Cache", action: "Enable the cache")
    record(eve, id, "2.1", shipped)
    acme = add_client(eve, "acme", "1.0", "2.1")
    acme.acknowledge(id)

    reply = simulate(() => acme.admin.patch(acme.path, `{"target":"2.0"}`))
    has_moved = acme.get().text_at("target") == "2.0"
    if reply.end is :status(200) { expect has_moved }
    acme.set_target("2.1")
    expect acme.is_acknowledged(id) == not has_moved
  })
}

// The tests below give a write a forecast that's out of date.
fn put_change(edit state: State, id: Str, shipped_in: Name) {
  post = Post { title: "Tax", kind: :fix, modules: [], action: "Recalculate" }
  state.changes.put(id, Change { post, history: [Record { release: shipped_in, event: :shipped }] })
}

fn acknowledge(edit state: State, change: Str) {
  row = Acknowledgment { version: "", by: "ann", at: Moment.epoch() }
  state.acknowledgments.put(("acme", change), Private("acme", row))
}

// Acme has acknowledged "early", which is in 1.1, and "late", which is in 1.2.
fn example() -> State {
  var state = State {}
  state.releases.put("1.0", Release { branch: "1.x", follows: none, depth: 0 })
  state.releases.put("1.1", Release { branch: "1.x", follows: "1.0", depth: 1 })
  state.releases.put("1.2", Release { branch: "1.x", follows: "1.1", depth: 2 })
  put_change(edit state, "early", shipped_in: "1.1")
  put_change(edit state, "late", shipped_in: "1.2")
  for change in ["early", "late"] { acknowledge(edit state, change) }
  state
}

fn aiming_at(target: Name) -> Outline {
  outline(example().releases, Upgrade { installed: "1.0", target, modules: [] })
}

// Forecasts a move from 1.2 to 1.1, and then makes the move that's given, in this later state.
// Returns the changes that are still acknowledged.
fn kept(take state: State, from: Name = "1.2", to: Name = "1.1") -> List<Text> {
  forecast = Forecast(Frozen.of(example()), "acme", aiming_at("1.2"), aiming_at("1.1"))
  keep_identical(edit state, "acme", aiming_at(from), aiming_at(to), forecast)
  state.acknowledgments.all().keys().map(key => key.1)
}

test "a forecast that's up to date is followed" { expect kept(example()) == ["early"] }

test "a forecast isn't trusted for a change that was edited since" {
  var state = example()
  put_change(edit state, "early", shipped_in: "1.2")
  put_change(edit state, "late", shipped_in: "1.1")
  expect kept(state) == ["late"]
}

test "entries that were acknowledged after the forecast are compared too" {
  var state = example()
  put_change(edit state, "newer early", shipped_in: "1.1")
  put_change(edit state, "newer late", shipped_in: "1.2")
  for change in ["newer early", "newer late"] { acknowledge(edit state, change) }
  expect kept(state) == ["early", "newer early"]
}

test "a forecast of a different move is ignored" {
  expect kept(example(), from: "1.0") == []
  expect kept(example(), to: "1.2") == ["early", "late"]
}

test "a write gives way if too much was acknowledged since the forecast, until that catches up" {
  var state = example()
  for number in 0..=max_compared_in_write {
    put_change(edit state, "{number}", shipped_in: "1.2")
    expect kept(copy state) == ["early"]
    acknowledge(edit state, "{number}")
  }

  expect kept(copy state) fails TooMuchWork {}

  (before, after) = (aiming_at("1.2"), aiming_at("1.1"))
  earlier = Forecast(Frozen.of(example()), "acme", before, aiming_at(each("1.0", "1.1")))
  forecast = Forecast(Frozen.of(copy state), "acme", before, after, earlier)
  keep_identical(edit state, "acme", before, after, forecast)
  expect state.acknowledgments.all().keys() == [("acme", "early")]
}
