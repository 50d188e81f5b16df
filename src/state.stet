// The stored data. Every change to it has to follow the rules in rules/, which has a file for each
// subject.
part rules/administrators, rules/catalog, rules/clients, rules/questions

import json { Json }
import server/private_rows { Private }
import server/saved_state { Tx }
import server/store
import ./history { Record }
import ./names { Name }
import ./plans
import ./posts { Change, Modules }
import ./terms { acknowledgment_of, entry_of, is_acknowledged, is_identical, row_of, upgrade_of }

// The roles of the vendor's staff. The owner is an engineer too, and everyone else has role 0.
pub const engineer_role = 1
pub const owner_role = 2  // Each later owner has a higher one.

// A part of the application, which a client may or may not use.
pub data Module { title: Text }

// `depth` is the number of releases that this one descends from.
pub data Release { branch: Name, follows: Name?, depth: Int }

pub data ReleaseIndexes { place: store.Index<(Text, Int)>, follows: store.Index<Text> }

pub ReleaseIndexes is store.Indexes<Name, Release> {
  fn add_keys(edit self, _name: Name, release: Release) {
    @place.add_unique((release.branch, release.depth))
    if release.follows is some(parent) { @follows.add(parent) }
  }
}

pub type Releases = store.Table<Name, Release, store.InMemory, ReleaseIndexes>

pub data ChangeIndexes { release: store.Index<Text> }

pub ChangeIndexes is store.Indexes<Text, Change> {
  fn add_keys(edit self, _id: Text, change: Change) {
    for record in change.history { @release.add(record.release) }
  }
}

pub type Changes = store.Table<Text, Change, store.InMemory, ChangeIndexes>

pub data Upgrade { installed: Name, target: Name, modules: Modules }
pub Upgrade is Json

pub data Client { name: Text, upgrade: Upgrade }

pub data ClientIndexes { release: store.Index<Text> }

pub ClientIndexes is store.Indexes<Text, Private<Client>> {
  fn add_keys(edit self, _id: Text, stored: Private<Client>) {
    upgrade = stored.read_for_index(@release).upgrade
    @release.add(upgrade.installed)
    @release.add(upgrade.target)
  }
}

// Its key, which is a client's id and a member's, says all that there is to say.
pub data Administrator {}

pub data ByMember { member: store.Index<Text> }

pub ByMember is store.Indexes<(Text, Text), Administrator> {
  fn add_keys(edit self, key: (Text, Text), _row: Administrator) { @member.add(key.1) }
}

pub type Administrators = store.Table<(Text, Text), Administrator, store.InMemory, ByMember>

// `version` is that of the entry which was acknowledged, and `by` is a member's id.
pub data Acknowledgment { version: Text, by: Text, at: Moment }

// A client's releases when it asked a question. Either may have been removed since.
pub data AskedUpgrade { installed: Name, target: Name }
pub AskedUpgrade is Json

pub data Question {
  change: Text,
  text: Text,
  by: Text,
  at: Moment,
  answer: Text? = none,
  upgrade: AskedUpgrade? = none,  // It's none if the question is older than this field.
}

pub data QuestionIndexes { change: store.Index<Text>, client: store.Index<Text> }

pub QuestionIndexes is store.Indexes<Text, Private<Question>> {
  fn add_keys(edit self, _id: Text, stored: Private<Question>) {
    @change.add(stored.read_for_index(@change).change)
    @client.add(stored.owner)
  }
}

// A `Private` row's owner is its client's id.
pub type State {
  pub modules: store.Table<Name, Module> = store.Table.new(max_rows: 1_000),
  pub releases: Releases = store.Table.new(max_rows: 10_000),
  pub changes: Changes = store.Table.new(max_rows: 50_000),
  pub clients: store.Table<Text, Private<Client>, store.InMemory, ClientIndexes> = store.Table(),
  pub administrators: Administrators = store.Table(),

  // By client and change.
  pub acknowledgments: store.Table<(Text, Text), Private<Acknowledgment>> = store.Table(),

  pub questions: store.Table<Text, Private<Question>, store.InMemory, QuestionIndexes> =
    store.Table(),
}

pub State is store.Tables

pub const database = saved_state.Database<State>.new()

pub State is saved_state.Stored {
  keeps_members = true

  fn rules(before: State, after: State, edit tx: Tx) {
    // A new table won't compile until it's listed here, so that it isn't left without rules.
    State {
      modules: _,
      releases: _,
      changes: _,
      clients: _,
      administrators: _,
      acknowledgments: _,
      questions: _,
    } = after

    catalog_rules(before, after, edit tx)
    administrator_rules(before, after, edit tx)
    client_rules(before, after, edit tx)
    question_rules(before, after, edit tx)

    // These are proved of every route, and never run, since they'd compare whole notes. The routes
    // are only asked to prove the rules above while this function has a `proved require` itself.
    if not tx.skips_proof {
      proved require every key: (Text, Text) { follows_upgrade(before, after, key) }
      proved require every key: (Text, Text) { is_given_knowingly(before, after, tx, key) }
      proved require every client: Text { names_known_releases(before, after, client) }
      proved require every id: Text { is_asked_or_answered(before, after, tx, id) }
    }
  }
}
