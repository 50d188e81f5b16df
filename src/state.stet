// The stored data, and the rules that every change to it has to follow.
import server/saved_state { Tx }
import server/store
import ./names { Name }

// The roles of the vendor's staff. The owner is an engineer too, and everyone else has role 0.
pub const engineer_role = 1
pub const owner_role = 2

// A part of the application, which a client may or may not use.
pub data Module { title: Text }

pub type State { pub modules: store.Table<Name, Module> = store.Table.new(max_rows: 1_000) }

pub State is store.Tables

pub const database = saved_state.Database<State>.new()

pub State is saved_state.Stored {
  keeps_members = true

  fn rules(before: State, after: State, edit tx: Tx) {
    // A new table won't compile until it's listed here.
    State { modules } = after

    by_engineer =
      tx.role >= engineer_role or modules.all_changes(before.modules, (_, _, _) => false)
    tx.guard_rule("only engineers change the catalog", by_engineer)
  }
}
