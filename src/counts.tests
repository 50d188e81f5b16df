// Compares the counts with what the notes hold once each target has really been chosen. It tries
// larger trees than model.tests can, and many more of them.
import server/private_rows { Private }
import server/saved_state
import ./access { Viewer }
import ./names { Name }
import ./plans
import ./state { Acknowledgment, Administrator, Client, State, Upgrade }
import ./trails { Sketch }
import ./trees { Shape, with_releases }
import ./upgrades

// `elsewhere` saves the version of another target's entry, as an engineer's edit can leave behind.
type Seen = not_at_all | as_it_is | elsewhere(target: u8)
type Changes = List<(Sketch, Seen)> where it.size <= 4

fn pick_release(state: State, choice: u8) -> Name { "r{Int(choice) % state.releases.size()}" }

fn add_change(edit state: State, id: Str, sketch: Sketch, seen: Seen, upgrade: Upgrade) {
  change = sketch.change(state)
  state.changes.put(id, change)
  target = match seen {
    :not_at_all => return
    :as_it_is => upgrade.target
    :elsewhere(choice) => pick_release(state, choice)
  }

  entry = plans.plan_for(state.releases, Upgrade { ..upgrade, target }).entry(change) else return
  if entry.actions.is_empty() { return }
  row = Acknowledgment { version: entry.version(), by: "ann", at: Moment.epoch() }
  state.acknowledgments.put(("acme", id), Private("acme", row))
}

fn acknowledged_changes(state: State, viewer: Viewer) -> List<Text> {
  state.changes.all().keys().filter(id => {
    entry = viewer.notebook(state).entry(id) catch _ { return false }
    acknowledgments.receipt(state, viewer, id, entry) is not none
  })
}

fn count_by_choosing(take state: State, viewer: Viewer, target: Name) -> Counts {
  before = acknowledged_changes(state, viewer)
  var client = viewer.client(state)
  client.upgrade.target = target
  upgrades.save_client(edit state, viewer, client, forecast: none)

  (after, plan) = (acknowledged_changes(state, viewer), viewer.notebook(state).plan)
  var counts = Counts { dropped: before.count(id => not after.has(id)) }
  for (id, change) in state.changes.all().to_list() {
    entry = plan.entry(change) else continue
    match entry.status {
      :new => counts.new += 1
      :lost => counts.lost += 1
      :action_only => counts.action_only += 1
    }

    way = change.history.filter(
      record => plan.journey.target.has(record) and not plan.journey.installed.has(record)
    )
    if entry.status is :lost and way.all(record => record.event is not :reversed) {
      counts.missing += 1
    }

    counts.actions += entry.actions.size
    if not entry.actions.is_empty() and not after.has(id) { counts.unacknowledged += 1 }
  }

  counts
}

test "each target's counts are what choosing it gives" (
  shape: Shape,
  changes: Changes,
  from: u8,
  to: u8,
) {
  var state = with_releases(shape)
  upgrade = Upgrade {
    installed: pick_release(state, from),
    target: pick_release(state, to),
    modules: ["payroll"],
  }

  state.clients.put("acme", Private("acme", Client { name: "Acme", upgrade }))
  state.administrators.put(("acme", "ann"), Administrator {})
  for at, (sketch, seen) in changes { add_change(edit state, "{at}", sketch, seen, upgrade) }

  viewer = access.administrator_for(state, saved_state.fake_tx("ann", Moment.epoch(), 0), "acme")
  tree = Tree(state.releases)
  totals = of_every_target(viewer.notebook(state), tree)
  for target in state.releases.all().keys() {
    expect totals[tree.number(target)] == count_by_choosing(copy state, viewer, target)
  }
}
