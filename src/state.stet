// The stored data, and the rules that every change to it has to follow.
import server/saved_state { Tx }
import server/store
import ./names { Name }
import ./posts { Change }

// The roles of the vendor's staff. The owner is an engineer too, and everyone else has role 0.
pub const engineer_role = 1
pub const owner_role = 2

// A part of the application, which a client may or may not use.
pub data Module { title: Text }

// `depth` is the number of releases that this one descends from.
pub data Release { branch: Name, follows: Name?, depth: Int }

pub data ReleaseIndexes { place: store.Index<(Text, Int)>, follows: store.Index<Text> }

pub ReleaseIndexes is store.Indexes<Name, Release> {
  fn add_keys(edit self, _name: Name, release: Release) {
    @place.add_unique((release.branch, release.depth))
    if release.follows is some(parent) { @follows.add(parent) }
  }
}

pub type State {
  pub modules: store.Table<Name, Module> = store.Table.new(max_rows: 1_000),
  pub releases: store.Table<Name, Release, store.InMemory, ReleaseIndexes> =
    store.Table.new(max_rows: 10_000),
  pub changes: store.Table<Text, Change> = store.Table.new(max_rows: 50_000),
}

pub State is store.Tables

pub const database = saved_state.Database<State>.new()

pub State is saved_state.Stored {
  keeps_members = true

  fn rules(before: State, after: State, edit tx: Tx) {
    // A new table won't compile until it's listed here.
    State { modules, releases, changes } = after

    is_engineer = tx.role >= engineer_role
    by_engineer = modules.all_changes(before.modules, (_, _, _) => is_engineer)
      and releases.all_changes(before.releases, (_, _, _) => is_engineer)
      and changes.all_changes(before.changes, (_, _, _) => is_engineer)
    tx.guard_rule("only engineers change the catalog", by_engineer)

    release_rules(before, after, edit tx)
  }
}

fn release_rules(before: State, after: State, edit tx: Tx) {
  is_tree = after.releases.all_changes(before.releases, (_, was, now) => {
    release = now else return true
    was is none and after.is_in_place(release)
  })

  tx.guard_rule("a release is added below the one that it follows, and never moves", is_tree)

  is_unused = after.releases.all_changes(before.releases, (name, _, now) => {
    now is not none or not after.uses_release(name)
  })

  tx.guard_rule("a release that's in use stays", is_unused, message: "That release is in use.")
}

fn State.is_in_place(self, release: Release) -> Bool {
  follows = release.follows else return release.depth == 0
  @releases.get(follows) is some(parent) and release.depth == parent.depth + 1
}

fn State.uses_release(self, name: Str) -> Bool { @releases.count_by(it => it.follows, name) > 0 }
