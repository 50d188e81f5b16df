// The stored data, and the rules that every change to it has to follow.
import json { Json }
import server/private_rows { Private }
import server/saved_state { Tx }
import server/store
import ./history { Record }
import ./names { Name }
import ./plans
import ./posts { Change, Modules }
import ./terms { acknowledgment_of, entry_of, is_acknowledged, is_identical, row_of, upgrade_of }

// The roles of the vendor's staff. The owner is an engineer too, and everyone else has role 0.
pub const engineer_role = 1
pub const owner_role = 2  // Each later owner has a higher one.

// A part of the application, which a client may or may not use.
pub data Module { title: Text }

// `depth` is the number of releases that this one descends from.
pub data Release { branch: Name, follows: Name?, depth: Int }

pub data ReleaseIndexes { place: store.Index<(Text, Int)>, follows: store.Index<Text> }

pub ReleaseIndexes is store.Indexes<Name, Release> {
  fn add_keys(edit self, _name: Name, release: Release) {
    @place.add_unique((release.branch, release.depth))
    if release.follows is some(parent) { @follows.add(parent) }
  }
}

pub type Releases = store.Table<Name, Release, store.InMemory, ReleaseIndexes>

pub data ChangeIndexes { release: store.Index<Text> }

pub ChangeIndexes is store.Indexes<Text, Change> {
  fn add_keys(edit self, _id: Text, change: Change) {
    for record in change.history { @release.add(record.release) }
  }
}

pub type Changes = store.Table<Text, Change, store.InMemory, ChangeIndexes>

pub data Upgrade { installed: Name, target: Name, modules: Modules }
pub Upgrade is Json

pub data Client { name: Text, upgrade: Upgrade }

pub data ClientIndexes { release: store.Index<Text> }

pub ClientIndexes is store.Indexes<Text, Private<Client>> {
  fn add_keys(edit self, _id: Text, stored: Private<Client>) {
    upgrade = stored.read_for_index(@release).upgrade
    @release.add(upgrade.installed)
    @release.add(upgrade.target)
  }
}

// Its key, which is a client's id and a member's, says all that there is to say.
pub data Administrator {}

pub data ByMember { member: store.Index<Text> }

pub ByMember is store.Indexes<(Text, Text), Administrator> {
  fn add_keys(edit self, key: (Text, Text), _row: Administrator) { @member.add(key.1) }
}

pub type Administrators = store.Table<(Text, Text), Administrator, store.InMemory, ByMember>

// `version` is that of the entry which was acknowledged, and `by` is a member's id.
pub data Acknowledgment { version: Text, by: Text, at: Moment }

// A client's releases when it asked a question. Either may have been removed since.
pub data AskedUpgrade { installed: Name, target: Name }
pub AskedUpgrade is Json

pub data Question {
  change: Text,
  text: Text,
  by: Text,
  at: Moment,
  answer: Text? = none,
  upgrade: AskedUpgrade? = none,  // It's none if the question is older than this field.
}

pub data QuestionIndexes { change: store.Index<Text>, client: store.Index<Text> }

pub QuestionIndexes is store.Indexes<Text, Private<Question>> {
  fn add_keys(edit self, _id: Text, stored: Private<Question>) {
    @change.add(stored.read_for_index(@change).change)
    @client.add(stored.owner)
  }
}

// A `Private` row's owner is its client's id.
pub type State {
  pub modules: store.Table<Name, Module> = store.Table.new(max_rows: 1_000),
  pub releases: Releases = store.Table.new(max_rows: 10_000),
  pub changes: Changes = store.Table.new(max_rows: 50_000),
  pub clients: store.Table<Text, Private<Client>, store.InMemory, ClientIndexes> = store.Table(),
  pub administrators: Administrators = store.Table(),

  // By client and change.
  pub acknowledgments: store.Table<(Text, Text), Private<Acknowledgment>> = store.Table(),

  pub questions: store.Table<Text, Private<Question>, store.InMemory, QuestionIndexes> =
    store.Table(),
}

pub State is store.Tables

pub const database = saved_state.Database<State>.new()

pub State is saved_state.Stored {
  keeps_members = true

  fn rules(before: State, after: State, edit tx: Tx) {
    // A new table won't compile until it's listed here.
    State { modules, releases, changes, clients, administrators, acknowledgments, questions: _ } =
      after

    is_engineer = tx.role >= engineer_role
    by_engineer = modules.all_changes(before.modules, (_, _, _) => is_engineer)
      and releases.all_changes(before.releases, (_, _, _) => is_engineer)
      and changes.all_changes(before.changes, (_, _, _) => is_engineer)
    kept_by_engineer = tx.keeps_rule("only engineers change the catalog", by_engineer)
    proved require kept_by_engineer

    is_appointed = administrators.all_changes(before.administrators, (_, _, _) => is_engineer)
    kept_is_appointed = tx.keeps_rule("only engineers appoint administrators", is_appointed)
    proved require kept_is_appointed

    leaves_no_place = tx.members.new_roles().all(given => {
      given.role >= engineer_role or administrators.count_by(it => it.member, given.id) == 0
    })

    tx.guard_rule("a dismissed engineer administers no client", leaves_no_place)

    plans_upgrade = clients.all_changes(before.clients, (id, was, _) => {
      if was is none { is_engineer } else { before.administrators.has((id, tx.user_id)) }
    })

    acknowledges = acknowledgments.all_changes(before.acknowledgments, ((client, _), _, _) => {
      before.administrators.has((client, tx.user_id))
    })

    kept_by_administrator =
      tx.keeps_rule("only its administrators act for a client", plans_upgrade and acknowledges)
    proved require kept_by_administrator

    release_rules(before, after, edit tx)
    history_rules(before, after, edit tx)
    question_rules(before, after, edit tx)

    // These are proved of every route, and never run, since they'd compare whole notes.
    if not tx.skips_proof {
      proved require every key: (Text, Text) { follows_upgrade(before, after, key) }
      proved require every key: (Text, Text) { is_given_knowingly(before, after, tx, key) }
      proved require every client: Text { names_known_releases(before, after, client) }
      proved require every id: Text { is_asked_fairly(before, after, id) }
      proved require every id: Text { has_true_authors(before, after, tx, id) }
      proved require every id: Text { names_its_upgrade(before, after, id) }
    }
  }
}

// A change of upgrade keeps the acknowledgment if the entry is identical, and otherwise removes it.
spec fn follows_upgrade(before: State, after: State, key: (Text, Text)) -> Bool {
  (client, change) = key
  (was, now) =
    (before.acknowledgments.contents().get(key), after.acknowledgments.contents().get(key))
  if upgrade_of(before, client) is some(upgrade) and upgrade_of(after, client) != upgrade {
    if is_identical(before, after, client, change) { now == was } else { now is none }
  }
}

// A new acknowledgment is of the entry as it reads now, and names the administrator who gave it.
spec fn is_given_knowingly(before: State, after: State, tx: Tx, key: (Text, Text)) -> Bool {
  (client, change) = key
  (was, now) =
    (before.acknowledgments.contents().get(key), after.acknowledgments.contents().get(key))
  if now is not none and now != was {
    is_acknowledged(after, client, change)
      and acknowledgment_of(after, client, change)?.by == tx.user_id
      and before.administrators.has((client, tx.user_id))
  }
}

// A client with an unknown release could neither read its notes nor change its upgrade.
spec fn names_known_releases(before: State, after: State, client: Text) -> Bool {
  if upgrade_of(after, client) is some(upgrade) and upgrade_of(before, client) != upgrade {
    releases = after.releases.contents()
    releases.has(upgrade.installed) and releases.has(upgrade.target)
  }
}

// A question is about a change that its client faces, and afterward only its answer changes. So it
// can't be steered to clients who face another change, or be passed off as another client's.
spec fn is_asked_fairly(before: State, after: State, id: Text) -> Bool {
  stored = after.questions.contents().get(id) else return true
  now = row_of(stored) else return false
  match before.questions.contents().get(id) {
    none => entry_of(before, stored.owner, now.change) is not none
    some(earlier) => earlier.owner == stored.owner
      and row_of(earlier) is some(was)
      and now == Question { ..was, answer: now.answer }
  }
}

// A new question names the person who asked it, and only an engineer writes an answer.
spec fn has_true_authors(before: State, after: State, tx: Tx, id: Text) -> Bool {
  stored = after.questions.contents().get(id) else return true
  now = row_of(stored) else return false
  match before.questions.contents().get(id) {
    none => now.by == tx.user_id and now.answer is none
    some(earlier) => tx.role >= engineer_role or row_of(earlier) == now
  }
}

// A new question names the releases that its client has saved. No later write changes those, or
// gives any to a question that has none.
spec fn names_its_upgrade(before: State, after: State, id: Text) -> Bool {
  stored = after.questions.contents().get(id) else return true
  now = row_of(stored) else return false
  match before.questions.contents().get(id) {
    none => upgrade_of(before, stored.owner) is some(Upgrade { installed, target, .. })
      and now.upgrade == AskedUpgrade { installed, target }
    some(earlier) => row_of(earlier) is some(was) and now.upgrade == was.upgrade
  }
}

fn release_rules(before: State, after: State, edit tx: Tx) {
  is_tree = after.releases.all_changes(before.releases, (_, was, now) => {
    release = now else return true
    was is none and after.is_in_place(release)
  })

  kept_is_tree =
    tx.keeps_rule("a release is added below the one that it follows, and never moves", is_tree)
  proved require kept_is_tree

  is_unused = after.releases.all_changes(before.releases, (name, _, now) => {
    now is not none or not after.uses_release(name)
  })

  tx.guard_rule("a release that's in use stays", is_unused, message: "That release is in use.")
}

fn State.is_in_place(self, release: Release) -> Bool {
  follows = release.follows else return release.depth == 0
  @releases.get(follows) is some(parent) and release.depth == parent.depth + 1
}

fn State.uses_release(self, name: Str) -> Bool {
  @releases.count_by(it => it.follows, name) > 0
    or @changes.count_by(it => it.release, name) > 0
    or @clients.count_by(it => it.release, name) > 0
}

fn history_rules(before: State, after: State, edit tx: Tx) {
  // Every client's list of questions looks up the change of each one.
  stays = after.changes.all_changes(before.changes, (_, _, now) => now is not none)
  kept_stays = tx.keeps_rule("a change is never removed", stays)
  proved require kept_stays

  is_placed = after.changes.all_new_values(
    before.changes,
    change => change.history,
    history => {
      history.all(record => {
        after.releases.has(record.release)
          and history.count(other => other.release == record.release) == 1
      })
    },
  )
  tx.guard_rule("each of a change's records is for a different, known release", is_placed)

  // Such a record is in the wrong place, or the record of the change's arrival is missing.
  has_cause = after.changes.all_new_values(
    before.changes,
    change => change.history,
    history => {
      history.all(
        record => record.event is not :reversed or after.had_change_before(record, history)
      )
    },
  )
  tx.guard_rule(
    "a reversal reverses something",
    has_cause,
    message: "A change can only be reversed in a release that follows one which has it.",
  )
}

fn State.had_change_before(self, record: Record, history: [Record]) -> Bool {
  parent = @releases.get(record.release)?.follows else return false
  plans.lineage(@releases, parent).arrival(history) is not none
}

fn question_rules(before: State, after: State, edit tx: Tx) {
  by_asker = after.questions.all_new_values(
    before.questions,
    row => row.owner,
    client => { before.administrators.has((client, tx.user_id)) },
  )
  kept_by_asker = tx.keeps_rule("only its administrators ask in a client's name", by_asker)
  proved require kept_by_asker

  is_left_alone = after.questions.all_old_rows(before.questions, row => {
    tx.role >= engineer_role or before.administrators.has((row.owner, tx.user_id))
  })

  kept_is_left_alone = tx.keeps_rule("nobody changes another client's question", is_left_alone)
  proved require kept_is_left_alone

  within_quota = after.questions.all_new_values(
    before.questions,
    row => row.owner,
    client => { after.questions.count_by(it => it.client, client) <= 10_000 },
  )
  tx.guard_rule(
    "questions have a quota",
    within_quota,
    message: "A client has at most 10,000 questions.",
  )
}
