// The terms in which claims speak of a client's own notes. They go straight to the stored rows, and
// may read any client's, since a spec function never runs.
import server/private_rows { Private }
import ./entries { Entry, Plan }
import ./plans
import ./state { Releases, State, Upgrade }

pub spec fn upgrade_of(state: State, client: Str) -> Upgrade? {
  stored = try state.clients.row(client)
  stored.read(private_rows.read_as(stored.owner))?.upgrade
}

// To a proof, this is none if `plan_for` panics.
fn known_plan(releases: Releases, upgrade: Upgrade) -> Plan? { plans.plan_for(releases, upgrade) }

pub spec fn plan_of(state: State, client: Str) -> Plan? {
  known_plan(state.releases, try upgrade_of(state, client))
}

// What this client's notes should say of this change.
pub spec fn entry_of(state: State, client: Str, change: Str) -> Entry? {
  (try plan_of(state, client)).entry(try state.changes.row(change))
}
