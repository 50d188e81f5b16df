// The entries of a client's notes.
import codec
import json { Json }
import sha256
import ./history {
  Journey, Lineage, Record, Status, has_change, is_arrival, is_cause, is_no_later, leaves_action,
}
import ./posts { Change, Kind, Post }

// All that decides a client's notes, apart from the changes themselves.
pub data Plan { journey: Journey, modules: Set<Text> }

// `release` is the one that makes the action necessary.
pub data Action is Json { release: Text, text: Text }

pub data Entry {
  status: Status,
  release: Text?,
  kind: Kind,
  title: Text,
  body: Text,
  modules: List<Text>,
  actions: List<Action>,
}

pub Entry is Json { writes_null = true }

// Acknowledgments are saved with this hash, so changing an Entry's JSON would void them all.
pub fn Entry.version(self) -> Text { codec.hex(sha256.sha256(json.encode(self))) }

// Two different entries only share a version if two different texts share a SHA-256 hash.
pub proof fn version_tells_entries_apart(a: Entry, b: Entry) {
  claim if a != b and a.version() == b.version() {
    json.try_decode<Entry>(json.encode(a)) == a
      and json.encode(a) != json.encode(b)
      and codec.hex(sha256.sha256(json.encode(a))) == codec.hex(sha256.sha256(json.encode(b)))
  }
}

pub spec fn concerns(plan: Plan, post: Post) -> Bool {
  post.modules.size == 0 or any name in post.modules { plan.modules.has(name) }
}

spec fn shows_post(entry: Entry, post: Post) -> Bool {
  entry.kind == post.kind
    and entry.title == post.title
    and entry.body == post.body
    and entry.modules == post.modules
}

// The post's own action, at the release since which the target has had the change without a break.
spec fn is_own_action(target: Lineage, change: Change, action: Action) -> Bool {
  change.post.action == action.text and any record in change.history {
    record.release == action.release and is_arrival(target, change.history, record)
  }
}

spec fn is_leftover(journey: Journey, history: [Record], action: Action) -> Bool {
  any record in history {
    leaves_action(journey, record)
      and record.release == action.release
      and record.action == action.text
  }
}

pub fn Plan.covers(self, post: Post) -> Bool {
  post.modules.is_empty() or post.modules.any(name => @modules.has(name))
}

// Returns none unless the client faces this change.
pub fn Plan.entry(self, change: Change) -> Entry? {
  spec had = has_change(@journey.installed, change.history)
  spec will_have = has_change(@journey.target, change.history)
  spec is_used = concerns(self, change.post)
  spec left_action = any record in change.history { leaves_action(@journey, record) }
  spec target_needs_action = will_have and change.post.action is not none

  claim (result is not none) == (is_used and (had != will_have or left_action))
  claim (result?.status == :new) == (is_used and will_have and not had)
  claim (result?.status == :lost) == (is_used and had and not will_have)

  // No required action goes missing.
  claim if result is some(entry) {
    every record in change.history {
      if leaves_action(@journey, record) {
        entry.actions.any(
          action => record.release == action.release and record.action == action.text
        )
      }
    }
  }

  claim if result is some(entry) and target_needs_action {
    entry.actions.last() is some(last)
      and is_own_action(@journey.target, change, last)
      and (if entry.status is :new { entry.release == last.release })
  }

  // Whoever follows their notes is never left having undone what their target needs.
  claim every record in change.history {
    if is_used and target_needs_action and leaves_action(@journey, record) {
      result is some(entry)
        and entry.actions.last() is some(last)
        and change.post.action == last.text
        and is_no_later(@journey.target, record.release, last.release)
        and last.release != record.release
    }
  }

  // Nothing else is asked of the client, and nothing is asked twice.
  claim if result is some(entry) {
    every action in entry.actions {
      is_own_action(@journey.target, change, action)
        or is_leftover(@journey, change.history, action)
    }
  }

  claim if result is some(entry) {
    entry.actions.size
      == change.history.count(record => leaves_action(@journey, record))
        + (if target_needs_action { 1 } else { 0 })
  }

  claim if result is some(entry) {
    every i in 1..entry.actions.size {
      is_no_later(@journey.target, entry.actions[i - 1].release, entry.actions[i].release)
    }
  }

  claim if result is some(entry) {
    shows_post(entry, change.post)
      and is_cause(@journey.target, change.history, entry.status, entry.release)
  }

  if not @covers(change.post) { return none }
  impact = try @journey.impact(change.history)
  Post { kind, title, body, modules, action } = change.post
  var actions = impact.leftovers.map(record => {
    Action { release: record.release, text: record.action else panic("a leftover has an action") }
  })

  // A client who already had the change needs this too, since a leftover may have undone it.
  if impact.arrival is some(release) and action is some(text) {
    actions.push(Action { release, text })
  }

  Entry { status: impact.status, release: impact.release, kind, title, body, modules, actions }
}
