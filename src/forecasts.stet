// Works out which of a client's entries a change of upgrade leaves identical. That can take seconds
// for the largest notes, which is longer than the store allows a write. So it's done beforehand on
// a snapshot, and the write only repeats it for the changes that were edited or acknowledged since.
import ./entries { Plan }
import ./state { Changes, State }

// Whether the change has an entry under both plans, and they're identical.
pub fn is_unchanged(changes: Changes, id: Str, before: Plan, after: Plan) -> Bool {
  change = changes.get(id) else return false
  before.entry(change) is some(entry) and after.entry(change) == entry
}

pub type Forecast {
  snapshot: Frozen<State>,
  pub readonly before: Plan,
  pub readonly after: Plan,
  verdicts: Map<Text, Bool>,  // by change
}
  claim every id, verdict in @verdicts {
    verdict == is_unchanged(@snapshot.changes, id, @before, @after)
  }

pub fn Forecast.new(
  snapshot: Frozen<State>,
  client: Str,
  take before: Plan,
  take after: Plan,
) -> Forecast {
  var verdicts = Map<Text, Bool>()
  for (_, id) in snapshot.acknowledgments.all().under(client).keys() {
    verdicts[id] = is_unchanged(snapshot.changes, id, before, after)
  }

  Forecast { snapshot, before, after, verdicts }
}

// It isn't if another administrator changed the upgrade in the meantime.
pub fn Forecast.is_for(self, before: Plan, after: Plan) -> Bool {
  is_same_plan(@before, before) and is_same_plan(@after, after)
}

// Unlike `==`, this compares the order too, so a proof can put one plan in the other's place.
fn is_same_plan(a: Plan, b: Plan) -> Bool {
  claim result == identical(a, b)

  proof maps_go_by_entries()

  a.journey.installed.depths.entry_list() == b.journey.installed.depths.entry_list()
    and a.journey.target.depths.entry_list() == b.journey.target.depths.entry_list()
    and a.modules.keys() == b.modules.keys()
}

pub fn Forecast.is_unchanged(self, changes: Changes, id: Str) -> Bool {
  claim result == is_unchanged(changes, id, @before, @after)

  if @verdicts.get(id) is some(verdict) and is_same_row(@snapshot.changes, changes, id) {
    return verdict
  }

  is_unchanged(changes, id, @before, @after)
}

// This is quick for a row that wasn't edited, since both tables then share its texts.
fn is_same_row(earlier: Changes, later: Changes, id: Str) -> Bool {
  earlier.read(id, was => later.read(id, now => now == was) == true) == true
}
