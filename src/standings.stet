// Follows one change down the tree of releases a record at a time, to find what it means for every
// target at once. Plan.entry says the same for one target, and has the words.
import ./entries { concerns, Plan }
import ./history { Journey, Record, Status, has_change, leaves_action }
import ./names { Name }
import ./posts { Change }

// Where a change stands in a target, for a client with a certain installed release. Each name is a
// release's. A leftover is a reversal on the way that left an action.
pub data Standing {
  arrival: Name? = none,
  last_reversal: Name? = none,
  last_leftover: Name? = none,
  leftovers: Int = 0,
  is_reversed_on_way: Bool = false,
}

pub fn Standing.has_change(self) -> Bool { @arrival is not none }

// Returns the standing in a later release, which has the change's next record.
pub fn Standing.after(self, record: Record, is_on_way: Bool) -> Standing {
  if record.event is not :reversed {
    return Standing { ..self, arrival: @arrival else record.release }
  }

  is_leftover = is_on_way and record.action is not none
  Standing {
    arrival: none,
    last_reversal: record.release,
    last_leftover: if is_leftover { record.release } else { @last_leftover },
    leftovers: if is_leftover { @leftovers + 1 } else { @leftovers },
    is_reversed_on_way: @is_reversed_on_way or is_on_way,
  }
}

// An entry without its words. Two targets' entries for a change are identical exactly when their
// gists are, since the last leftover's ancestors settle which the others are.
pub data Gist {
  status: Status,
  release: Name?,
  last_leftover: Name?,
  own_action_at: Name?,
  actions: Int,
}

// `had` is whether the installed release has the change. Returns none if there's no entry.
pub fn Standing.gist(self, had: Bool, has_own_action: Bool) -> Gist? {
  (status, release): (Status, Name?) = match (had, @has_change()) {
    (false, true) => (:new, @arrival)
    (true, false) => (:lost, @last_reversal)
    _ if @leftovers == 0 => return none
    _ => (:action_only, none)
  }

  own_action_at = if has_own_action { @arrival } else { none }
  actions = if own_action_at is none { @leftovers } else { @leftovers + 1 }
  Gist { status, release, last_leftover: @last_leftover, own_action_at, actions }
}

pub spec fn is_reversal_on_way(journey: Journey, record: Record) -> Bool {
  record.event is :reversed
    and journey.target.depths.has(record.release)
    and not journey.installed.depths.has(record.release)
}

// Whether this is the change's standing in the journey's target, as far as its counts go.
spec fn is_standing_in(journey: Journey, history: [Record], standing: Standing) -> Bool {
  (standing.arrival is not none) == has_change(journey.target, history)
    and standing.leftovers == history.count(record => leaves_action(journey, record))
    and standing.is_reversed_on_way == any record in history { is_reversal_on_way(journey, record) }
}

// A trail takes the records of a target's lineage, earliest first. Each leaves the standing right.
pub proof fn standing_stays_right(
  journey: Journey,
  done: [Record],
  standing: Standing,
  next: Record,
) {
  require is_standing_in(journey, done, standing)
  require journey.target.depths.has(next.release)
  require every record in done {
    journey.target.depths.get(record.release) is some(depth)
      and depth < journey.target.depths[next.release]
  }

  claim is_standing_in(journey, [], Standing {})
  claim is_standing_in(
    journey,
    done + [next],
    standing.after(next, not journey.installed.has(next)),
  )
}

pub proof fn gist_agrees_with_entry(plan: Plan, change: Change, standing: Standing) {
  require concerns(plan, change.post) and is_standing_in(plan.journey, change.history, standing)

  spec had = has_change(plan.journey.installed, change.history)
  spec has_own_action = change.post.action is not none
  spec gist = standing.gist(had, has_own_action)
  claim if plan.entry(change) returns entry {
    gist?.status == entry?.status and gist?.actions == entry?.actions.size
  }
}
