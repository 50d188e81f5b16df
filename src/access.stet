// Who may do what. A route that takes `Staff` is for engineers, and every other test of the caller
// is here. Engineers may look at any client, but only a client's administrators act for it.
import error
import server/http { SignedIn, Staff }
import server/private_rows { Private, Reader }
import server/saved_state { Tx }
import ./entries { Entry, Plan }
import ./plans
import ./shared_questions { is_shared_from, share, SharedQuestion }
import ./state { Acknowledgment, Client, engineer_role, owner_role, Question, State }
import ./terms { entry_of, plan_of, row_of }

pub fn require_owner(caller: Staff<Text>) {
  if caller.role < owner_role { fail error.forbidden("only the owner may do that") }
}

// The right to see one client's rows.
pub check Viewer { reader: Reader }

pub spec fn may_view(state: State, caller: SignedIn<Text>, client: Str) -> Bool {
  state.clients.has(client)
    and (caller.role >= engineer_role or state.administrators.has((client, caller.id)))
}

// Someone else's client gets 404, as if it didn't exist.
pub fn viewer_for(state: State, caller: SignedIn<Text>, client: Str) -> Viewer {
  claim succeeds == may_view(state, caller, client)
  claim if succeeds { result.reader.owner == client }

  is_allowed = caller.role >= engineer_role or state.administrators.has((client, caller.id))
  if not is_allowed or not state.clients.has(client) { fail error.not_found() }
  Viewer { reader: private_rows.read_as(client) }
}

// For a change that's made in the client's name.
pub fn administrator_for(state: State, tx: Tx, client: Str) -> Viewer {
  claim succeeds == state.administrators.has((client, tx.user_id))
  claim if succeeds { result.reader.owner == client }

  if state.administrators.has((client, tx.user_id)) {
    return Viewer { reader: private_rows.read_as(client) }
  }

  if tx.role < engineer_role or not state.clients.has(client) { fail error.not_found() }
  fail error.forbidden("only the client's administrators may do that")
}

pub fn Viewer.client_id(self) -> Str { @reader.owner }

pub fn Viewer.client(self, state: State) -> Client {
  @open(state.clients.get(@client_id()) else panic("a viewer's client was removed"))
}

// One client's notes. Only `Viewer.notebook` makes one, so its plan is always that client's own.
pub type Notebook {
  pub readonly state: read State,
  pub readonly viewer: read Viewer,
  pub readonly plan: Plan,
}
  claim identical(plan_of(@state, @viewer.client_id()), some(@plan))

pub fn Viewer.notebook(self, state: State) -> Notebook {
  Notebook { state, viewer: self, plan: plans.plan_for(state.releases, @client(state).upgrade) }
}

// Fails with 404 unless the change is in the client's notes.
pub fn Notebook.entry(self, change: Str) -> Entry {
  claim if succeeds {
    entry_of(@state, @viewer.client_id(), change) == result
  } else {
    entry_of(@state, @viewer.client_id(), change) is none
  }

  error.found(@plan.entry(error.found(@state.changes.get(change))))
}

pub fn Viewer.acknowledgment(self, state: State, change: Str) -> Acknowledgment? {
  @open(try state.acknowledgments.get((@client_id(), change)))
}

fn Viewer.open<T: Copy + Owned>(self, stored: Private<T>) -> T {
  stored.read(@reader) else panic("a row is kept under another client's key")
}

pub fn Viewer.has_asked(self, stored: Private<Question>) -> Bool { stored.owner == @reader.owner }

// This is the one way for a client to see another's row.
pub fn Notebook.read_question(self, id: Str, stored: Private<Question>) -> SharedQuestion? {
  spec client = @viewer.client_id()
  spec is_own = stored.owner == client
  claim row_of(stored) is some(asked)
    and (result is not none) == (is_own or entry_of(@state, client, asked.change) is not none)
  claim if result is some(shared) {
    row_of(stored) is some(asked) and is_shared_from(shared, id, asked, is_own)
  }

  question = stored.read(private_rows.read_as(stored.owner)) else panic("its owner can read a row")
  change = @state.changes.get(question.change) else panic("changes are never removed")
  is_ours = @viewer.has_asked(stored)
  if is_ours or @plan.entry(change) is not none { share(id, question, is_ours) } else { none }
}

pub fn whole_question(_engineer: Staff<Text>, stored: Private<Question>) -> Question {
  stored.read(private_rows.read_as(stored.owner)) else panic("its owner can read a row")
}

pub fn may_see_every_client(caller: SignedIn<Text>) -> Bool { caller.role >= engineer_role }

// Anyone can sign up, so an account alone doesn't open the lists of modules and releases.
pub fn require_catalog_reader(state: State, caller: SignedIn<Text>) {
  is_administrator = state.administrators.count_by(it => it.member, caller.id) > 0
  if caller.role < engineer_role and not is_administrator {
    fail error.forbidden("only engineers and clients' administrators may see that")
  }
}
