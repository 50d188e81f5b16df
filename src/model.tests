// Compares the server with a plain model, which replays one change's history a release at a time.
// It's written from the spec, and shares no code with the server.
import json
import server/scenarios { TestClient, kill, start }
import ./scenes {
  Account, add_client, add_release, copied, log_in, post_change, reversed, shipped, with_server,
}

type Number = Int where 0 <= it <= 5  // of a release
type Mark = shipped | copied | reversed | reversed_leaving_action

type Step =
  | mark(Number, Mark)
  | unmark(Number)
  | install(Number)
  | aim_at(Number)
  | acknowledge
  | crash

type Steps = List<Step> where it.size <= 24

data Expected { status: Text, actions: List<Text>, release: Int? }

// Release n follows `parents[n]`, and release 0 is the first.
data Model {
  parents: List<Int>,
  marks: Map<Int, Mark> = Map(),
  installed: Int = 0,
  target: Int = 5,
  acknowledged: Expected? = none,
}

fn Model.path(self, release: Int) -> List<Int> {
  if release == 0 { [0] } else { @path(@parents[release]) + [release] }
}

fn is_reversal(mark: Mark) -> Bool { mark is :reversed | :reversed_leaving_action }

// Returns whether the release has the change, and the last release in which that flipped.
fn Model.replay(self, release: Int) -> (Bool, Int?) {
  var has_it = false, since: Int? = none
  for step in @path(release) {
    if @marks.get(step) is some(mark) and is_reversal(mark) == has_it {
      has_it = not has_it
      since = step
    }
  }

  (has_it, since)
}

fn Model.makes_sense(self) -> Bool {
  @marks.all(
    (release, mark) => not is_reversal(mark) or (release > 0 and @replay(@parents[release]).0)
  )
}

fn Model.entry(self) -> Expected? {
  (had, _) = @replay(@installed)
  (will_have, release) = @replay(@target)
  crossed = @path(@target).filter(step => not @path(@installed).has(step))
  left = crossed.filter(step => @marks.get(step) == :reversed_leaving_action)
  actions = left.map(step => "clean up {step}")
  if will_have and not had {
    return Expected { status: "new", actions: actions + ["set up"], release }
  }

  if had and not will_have { return Expected { status: "lost", actions, release } }
  if actions.is_empty() { none } else { Expected { status: "action_only", actions, release: none } }
}

fn happening(release: Int, mark: Mark) -> Text {
  match mark {
    :shipped => shipped
    :copied => copied
    :reversed => reversed()
    :reversed_leaving_action => reversed("clean up {release}")
  }
}

data World { engineer: TestClient, client: Account, change: Text }

// Takes the step in both the server and the model.
fn Model.apply(edit self, world: World, step: Step) {
  World { engineer, client, change } = world
  before = copy self
  match step {
    :mark(release, mark) => {
      @marks[release] = mark
      status =
        engineer.put("/changes/{change}/history/r{release}", happening(release, mark)).status()
      expect status == if @makes_sense() { 200 } else { 409 }
    }
    :unmark(release) => {
      was_marked = @marks.swap_remove(release) is not none
      status = engineer.delete("/changes/{change}/history/r{release}").status()
      expect status == if not was_marked { 404 } else if @makes_sense() { 200 } else { 409 }
    }
    :install(release) => {
      @installed = release
      patch = json.object().put("installed", "r{release}").finish()
      expect client.admin.patch(client.path, patch).status() == 200
    }
    :aim_at(release) => {
      @target = release
      client.set_target("r{release}")
    }
    :acknowledge => if @entry() is some(entry) {
      status = client.acknowledge(change, client.version(change)).status()
      expect status == if entry.actions.is_empty() { 409 } else { 200 }
      if status == 200 { @acknowledged = entry }
    }
    :crash => {
      kill()
      start([])
    }
  }

  if not @makes_sense() { @marks = before.marks }
  if step is :install(_) | :aim_at(_) and (@entry() is none or @entry() != before.entry()) {
    @acknowledged = none
  }
}

fn Model.compare(self, client: Account) {
  notes = client.admin.get("{client.path}/notes")
  expect notes.int_at("items.size") == if @entry() is none { 0 } else { 1 }
  entry = @entry() else return
  actions = List.filled_by(
    notes.int_at("items.0.actions.size"),
    i => notes.text_at("items.0.actions.{i}.text"),
  )
  expect notes.text_at("items.0.status") == entry.status and actions == entry.actions
  expect notes.json_at("items.0.release")
    == if entry.release is some(n) { "\"r{n}\"" } else { "null" }
  expect (notes.json_at("items.0.acknowledged") != "null") == (@acknowledged == entry)
}

test "the server agrees with the model" (shape: [Number; 5], first: Number, steps: Steps)
    with scenarios {
  set_time_limit(120s)
  with_server(() => {
    engineer = log_in("owner")
    expect engineer.post("/releases", `{"name":"r0","branch":"b0"}`).status() == 201
    var model = Model { parents: [0] }
    for index, choice in shape {
      (release, parent) = (index + 1, index - choice % (index + 1))
      expect add_release(engineer, "r{release}", "b{release}", follows: "r{parent}") == 201
      model.parents.push(parent)
    }

    change = post_change(engineer, "Tax", modules: [], action: "set up")
    world = World {
      engineer,
      client: add_client(engineer, "acme", "r0", "r5", modules: []),
      change,
    }

    model.apply(world, :mark(first, :shipped))
    for step in steps {
      model.apply(world, step)
      model.compare(world.client)
    }

    // However few the steps were, every upgrade is then compared, each just after an
    // acknowledgment.
    for installed in 0..=5 {
      model.apply(world, :install(installed))
      for target in 0..=5 {
        model.apply(world, :acknowledge)
        model.apply(world, :aim_at(target))
        model.compare(world.client)
      }
    }
  })
}
