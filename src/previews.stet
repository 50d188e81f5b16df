// A client's notes as they'd be just after it changed its target. Questions and acknowledgments
// take a Notebook or a Viewer, and never a Preview, so a preview can't make a client face a change.
import error
import ./access { Notebook, Viewer }
import ./acknowledgments { Receipt }
import ./entries { Entry, Plan }
import ./names { Name }
import ./plans
import ./posts { Change }
import ./state { State, Upgrade }
import ./terms { is_known_target, plan_at }

// With no `target`, it's the notes as they are, and needs no plan of its own.
pub type Preview { pub readonly saved: Notebook, pub readonly target: Text?, plan: Plan? }
  claim (@plan is none) == (@target is none)
  claim if @target is not none {
    identical(plan_at(@saved.state, @saved.viewer.client_id(), @target), @plan)
  }

pub fn Preview.new(state: State, viewer: Viewer, target: Text?) -> Preview {
  claim succeeds == is_known_target(state, target)

  saved = viewer.notebook(state)
  text = target else return Preview { saved, target, plan: none }
  release = error.check_field("target", known_release(state, text), "isn't a known release")
  upgrade = Upgrade { ..viewer.client(state).upgrade, target: release }
  Preview { saved, target, plan: plans.plan_for(state.releases, upgrade) }
}

fn known_release(state: State, text: Str) -> Name? {
  name = try Name.of(text)
  if state.releases.has(name) { name } else { none }
}

pub fn Preview.entry(self, change: Change) -> Entry? {
  if @plan is some(plan) { plan.entry(change) } else { @saved.plan.entry(change) }
}

// A matching version isn't enough, since a new target drops the acknowledgment of any entry that it
// alters, even into the one that was acknowledged.
pub fn Preview.receipt(self, id: Str, change: Change, entry: Entry) -> Receipt? {
  receipt = try acknowledgments.receipt(@saved.state, @saved.viewer, id, entry)
  if @target is none or @saved.plan.entry(change) == entry { receipt } else { none }
}
