// Follows one change down the tree of releases a record at a time, to find what it means for every
// target at once. Plan.entry says the same for one target, and has the words.
import ./history { Record, Status }
import ./names { Name }

// Where a change stands in a target, for a client with a certain installed release. Each name is a
// release's. A leftover is a reversal on the way that left an action.
pub data Standing {
  arrival: Name? = none,
  last_reversal: Name? = none,
  last_leftover: Name? = none,
  leftovers: Int = 0,
  is_reversed_on_way: Bool = false,
}

pub fn Standing.has_change(self) -> Bool { @arrival is not none }

// Returns the standing in a later release, which has the change's next record.
pub fn Standing.after(self, record: Record, is_on_way: Bool) -> Standing {
  if record.event is not :reversed {
    return Standing { ..self, arrival: @arrival else record.release }
  }

  is_leftover = is_on_way and record.action is not none
  Standing {
    arrival: none,
    last_reversal: record.release,
    last_leftover: if is_leftover { record.release } else { @last_leftover },
    leftovers: if is_leftover { @leftovers + 1 } else { @leftovers },
    is_reversed_on_way: @is_reversed_on_way or is_on_way,
  }
}

// An entry without its words. Two targets' entries for a change are identical exactly when their
// gists are, since the last leftover's ancestors settle which the others are.
pub data Gist {
  status: Status,
  release: Name?,
  last_leftover: Name?,
  own_action_at: Name?,
  actions: Int,
}

// `had` is whether the installed release has the change. Returns none if there's no entry.
pub fn Standing.gist(self, had: Bool, has_own_action: Bool) -> Gist? {
  (status, release): (Status, Name?) = match (had, @has_change()) {
    (false, true) => (:new, @arrival)
    (true, false) => (:lost, @last_reversal)
    _ if @leftovers == 0 => return none
    _ => (:action_only, none)
  }

  own_action_at = if has_own_action { @arrival } else { none }
  actions = if own_action_at is none { @leftovers } else { @leftovers + 1 }
  Gist { status, release, last_leftover: @last_leftover, own_action_at, actions }
}
