// The entries of a client's notes.
import codec
import json { Json }
import sha256
import ./history { Impact, Journey, Status, has_change, leaves_action }
import ./posts { Change, Kind, Post }

// All that decides a client's notes, apart from the changes themselves.
pub data Plan { journey: Journey, modules: Set<Text> }

// `release` is the one that makes the action necessary.
pub data Action is Json { release: Text, text: Text }

pub data Entry {
  status: Status,
  release: Text?,
  kind: Kind,
  title: Text,
  body: Text,
  modules: List<Text>,
  actions: List<Action>,
}

pub Entry is Json { writes_null = true }

// Acknowledgments are saved with this hash, so changing an Entry's JSON would void them all.
pub fn Entry.version(self) -> Text { codec.hex(sha256.sha256(json.encode(self))) }

pub spec fn concerns(plan: Plan, post: Post) -> Bool {
  post.modules.size == 0 or any name in post.modules { plan.modules.has(name) }
}

// Returns none unless the client faces this change.
pub fn Plan.impact(self, change: Change) -> Impact? {
  modules = change.post.modules
  if not modules.is_empty() and not modules.any(name => @modules.has(name)) { return none }
  @journey.impact(change.history)
}

pub fn Plan.entry(self, change: Change) -> Entry? {
  spec had = has_change(@journey.installed, change.history)
  spec will_have = has_change(@journey.target, change.history)
  spec is_used = concerns(self, change.post)
  spec left_action = any record in change.history { leaves_action(@journey, record) }

  claim (result is not none) == (is_used and (had != will_have or left_action))
  claim (result?.status == :new) == (is_used and will_have and not had)
  claim (result?.status == :lost) == (is_used and had and not will_have)

  // No required action goes missing.
  claim if result is some(entry) {
    every record in change.history {
      if leaves_action(@journey, record) {
        entry.actions.any(action => record.action == action.text)
      }
    }
  }

  claim if result is some(entry) and entry.status is :new and change.post.action is some(text) {
    entry.actions.any(action => action.text == text)
  }

  impact = try @impact(change)
  Post { kind, title, body, modules, action } = change.post
  var actions = impact.leftovers.map(record => {
    Action { release: record.release, text: record.action else panic("a leftover has an action") }
  })

  if impact.status is :new and action is some(text) {
    actions.push(Action { release: impact.release else panic("a new change has a release"), text })
  }

  Entry { status: impact.status, release: impact.release, kind, title, body, modules, actions }
}
