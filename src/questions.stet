// Administrators ask about a change, and each question reaches every client who faces that change.
import error
import json { Json }
import server/http { Created, Later, Reply, Request, Response, SignedIn }
import server/private_rows { Private }
import server/store
import server/verbs { Verbs }
import ./access { Notebook }
import ./names { Message }
import ./paging { Page, PageSize }
import ./queries
import ./shared_questions { SharedQuestion }
import ./state { AskedUpgrade, database, Question, Upgrade }
import ./terms { row_of }

pub fn add_routes(edit router: http.Router<Text>) {
  router.read("GET /clients/:client/questions", list)
  router.read("GET /clients/:client/notes/:change/questions", list_for_entry)
  router.write("POST /clients/:client/notes/:change/questions", ask)
  router.write("DELETE /clients/:client/questions/:id", withdraw)
}

// `upgrade_to` isn't a Name, so that any text which no question has gives an empty list.
data Wanted is http.Query { upgrade_to: Text?, from: Text = "", limit: PageSize = 50 }

fn list(
  caller: SignedIn<Text>,
  request: Request,
  client: Str,
  query: Later<Wanted>,
) -> Page<SharedQuestion> {
  wanted = queries.read(request, query)
  database.read(request, state => {
    viewer = access.viewer_for(state, caller, client)
    newest_first(viewer.notebook(state), state.questions.all(), wanted)
  })
}

fn list_for_entry(
  caller: SignedIn<Text>,
  request: Request,
  client: Str,
  change: Str,
  query: Later<Wanted>,
) -> Page<SharedQuestion> {
  wanted = queries.read(request, query)
  database.read(request, state => {
    viewer = access.viewer_for(state, caller, client)
    notebook = viewer.notebook(state)
    _ = notebook.entry(change)
    newest_first(notebook, state.questions.all_with_key(it => it.change, change), wanted)
  })
}

fn newest_first<Order: store.Order<Text, Private<Question>, store.InMemory>>(
  notebook: Notebook,
  take rows: store.Iter<Text, Private<Question>, store.InMemory, Order>,
  wanted: Wanted,
) -> Page<SharedQuestion> {
  Page.of(rows.reversed().page(wanted.from, wanted.limit, (id, stored) => {
    listed(notebook, wanted.upgrade_to, id, stored)
  }))
}

// Returns none to leave the question off the page. The filter goes by what this client is shown, or
// it would give away the targets of other clients.
pub fn listed(
  notebook: Notebook,
  upgrade_to: Text?,
  id: Str,
  stored: Private<Question>,
) -> SharedQuestion? {
  spec unfiltered = notebook.read_question(id, stored)
  spec is_match = stored.owner == notebook.viewer.client_id()
    and row_of(stored)?.upgrade is some(asked)
    and upgrade_to == asked.target
  claim result == if upgrade_to is none or is_match { unfiltered } else { none }

  shared = try notebook.read_question(id, stored)
  if matches_target(shared.upgrade, upgrade_to) { shared } else { none }
}

pub fn matches_target(upgrade: AskedUpgrade?, upgrade_to: Text?) -> Bool {
  release = upgrade_to else return true
  upgrade is some(asked) and asked.target == release
}

data NewQuestion is Json { text: Message }

fn ask(
  caller: SignedIn<Text>,
  request: Request,
  client: Str,
  change: Str,
  new: NewQuestion,
) -> Response {
  database.write(request, caller, (state, tx) => {
    viewer = access.administrator_for(state, tx, client)
    _ = viewer.notebook(state).entry(change)
    Upgrade { installed, target, .. } = viewer.client(state).upgrade
    upgrade = AskedUpgrade { installed, target }

    id = tx.new_id()
    question = Question { change, text: new.text, by: tx.user_id, at: tx.now, upgrade }
    state.questions.insert(id, Private(client, question))
    Created(shared_questions.share(id, question, is_ours: true)).respond()
  })
}

fn withdraw(caller: SignedIn<Text>, request: Request, client: Str, id: Str) -> Response {
  database.write(request, caller, (state, tx) => {
    viewer = access.administrator_for(state, tx, client)
    if not viewer.has_asked(error.found(state.questions.get(id))) { fail error.not_found() }
    state.questions.remove(id)
    http.empty(204)
  })
}
