// Works out which of a client's entries a change of upgrade leaves identical. That can take seconds
// for the largest notes, which is longer than the store allows a write. So it's done beforehand on
// a snapshot, and the write only repeats it for the changes that were edited or acknowledged since.
// If those are too many, the write gives way, and the forecast is brought up to date.
import ./entries { Plan }
import ./plans { Outline }
import ./state { Changes, State }

// Whether the change has an entry under both plans, and they're identical.
pub fn is_unchanged(changes: Changes, id: Str, before: Plan, after: Plan) -> Bool {
  change = changes.get(id) else return false
  before.entry(change) is some(entry) and after.entry(change) == entry
}

pub type Forecast {
  snapshot: Frozen<State>,
  pub readonly before: Outline,
  pub readonly after: Outline,
  verdicts: Map<Text, Bool>,  // by change
}
  claim every id, verdict in @verdicts {
    verdict == is_unchanged(@snapshot.changes, id, @before.plan(), @after.plan())
  }

// A forecast is of another move if someone has changed the upgrade since it was made.
pub fn of_move(forecast: Forecast?, before: Outline, after: Outline) -> read Forecast? {
  if forecast is some(known) and known.before == before and known.after == after {
    known
  } else {
    none
  }
}

// It reuses what's still true of the `earlier` forecast.
pub fn Forecast.new(
  snapshot: Frozen<State>,
  client: Str,
  take before: Outline,
  take after: Outline,
  earlier: Forecast? = none,
) -> Forecast {
  (old_plan, new_plan) = ((copy before).plan(), (copy after).plan())
  known = of_move(earlier, before, after)
  var verdicts = Map<Text, Bool>()
  for (_, id) in snapshot.acknowledgments.all().under(client).keys() {
    verdicts[id] = known?.verdict(snapshot.changes, id)
      else is_unchanged(snapshot.changes, id, old_plan, new_plan)
  }

  Forecast { snapshot, before, after, verdicts }
}

// Returns none if the change wasn't compared, or has been edited since.
pub fn Forecast.verdict(self, changes: Changes, id: Str) -> Bool? {
  claim if result is some(verdict) {
    verdict == is_unchanged(changes, id, @before.plan(), @after.plan())
  }

  verdict = try @verdicts.get(id)
  if is_same_row(@snapshot.changes, changes, id) { verdict } else { none }
}

// This is quick for a row that wasn't edited, since both tables then share its texts.
fn is_same_row(earlier: Changes, later: Changes, id: Str) -> Bool {
  earlier.read(id, was => later.read(id, now => now == was) == true) == true
}
