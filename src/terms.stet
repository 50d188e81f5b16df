// The terms in which claims speak of a client's own notes. They go straight to the stored rows, and
// may read any client's, since a spec function never runs. A `target` is one that's previewed, and
// none stands for the saved one.
import server/private_rows { Private }
import ./entries { Entry, Plan }
import ./names { Name }
import ./plans
import ./state { Acknowledgment, State, Upgrade }

pub spec fn row_of<T: Copy + Owned>(stored: Private<T>) -> T? {
  try stored.read(private_rows.read_as(stored.owner))
}

pub spec fn upgrade_of(state: State, client: Str) -> Upgrade? {
  row_of(try state.clients.contents().get(client))?.upgrade
}

pub spec fn is_known_target(state: State, target: Text?) -> Bool {
  if target is some(text) { Name.of(text) is some(name) and state.releases.has(name) }
}

// This and `entry_at` are none where the code would panic, so that `State.rules` can use them.
pub spec fn plan_at(state: State, client: Str, target: Text?) -> Plan? {
  saved = try upgrade_of(state, client)
  upgrade = if target is some(text) {
    Upgrade { ..saved, target: try Name.of(text) }
  } else {
    saved
  }

  if plans.plan_for(state.releases, upgrade) returns _ {
    plans.plan_for(state.releases, upgrade)
  } else {
    none
  }
}

// What this client's notes should say of this change.
pub spec fn entry_at(state: State, client: Str, target: Text?, change: Str) -> Entry? {
  (plan, row) = (try plan_at(state, client, target), try state.changes.contents().get(change))
  if plan.entry(row) returns _ { plan.entry(row) } else { none }
}

pub spec fn plan_of(state: State, client: Str) -> Plan? { plan_at(state, client, none) }

pub spec fn entry_of(state: State, client: Str, change: Str) -> Entry? {
  entry_at(state, client, none, change)
}

pub spec fn acknowledgment_of(state: State, client: Str, change: Str) -> Acknowledgment? {
  row_of(try state.acknowledgments.contents().get((client, change)))
}

// Whether the client has acknowledged its entry for this change, as that entry reads now.
pub spec fn is_acknowledged(state: State, client: Str, change: Str) -> Bool {
  entry_of(state, client, change) is some(entry)
    and acknowledgment_of(state, client, change)?.version == entry.version()
}

// Whether the client has an entry for this change in both states, and they're identical.
pub spec fn is_identical(before: State, after: State, client: Str, change: Str) -> Bool {
  entry_of(before, client, change) is some(entry) and entry_of(after, client, change) == entry
}

// Whether the entry is acknowledged now, and would be identical with this target.
pub spec fn stays_acknowledged(state: State, client: Str, target: Text?, change: Str) -> Bool {
  is_acknowledged(state, client, change)
    and entry_at(state, client, target, change) == entry_of(state, client, change)
}
