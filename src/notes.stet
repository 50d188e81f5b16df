// A client's notes. They're worked out on each request, so they're never out of date.
import format { Flat }
import json { Json }
import server/http { Request, SignedIn }
import server/verbs { Verbs }
import ./access { may_view, Notebook }
import ./acknowledgments { Receipt }
import ./entries { Entry }
import ./history { Status }
import ./paging { PageSize }
import ./posts { Change }
import ./state { database, State, Upgrade }
import ./terms { acknowledgment_of, entry_of, is_acknowledged, upgrade_of }

pub fn add_routes(edit router: http.Router<Text>) {
  router.read("GET /clients/:client/notes", list)
  router.read("GET /clients/:client/notes/:change", show)
}

pub data EntryView { change: Text, entry: Flat<Entry>, version: Text, acknowledged: Receipt? }
EntryView is Json { writes_null = true }

fn view(change: Str, entry: Entry, acknowledged: Receipt?) -> EntryView {
  EntryView { change, entry: Flat { value: entry }, version: entry.version(), acknowledged }
}

// Each page names its releases, so that a reader can tell if the upgrade changed between two pages.
data Notes { installed: Text, target: Text, items: List<EntryView>, next: Text? }
Notes is Json { writes_null = true }

// `unacknowledged` keeps only the entries whose actions are still to be acknowledged.
pub data Wanted is http.Query {
  status: Status?,
  unacknowledged: Bool = false,
  from: Text = "",
  limit: PageSize = 50,
}

fn list(caller: SignedIn<Text>, request: Request, client: Str, wanted: Wanted) -> Notes {
  database.read(request, state => page_of_notes(state, caller, client, wanted))
}

fn show(caller: SignedIn<Text>, request: Request, client: Str, change: Str) -> EntryView {
  database.read(request, state => one_entry(state, caller, client, change))
}

fn page_of_notes(state: State, caller: SignedIn<Text>, client: Str, wanted: Wanted) -> Notes {
  claim succeeds == may_view(state, caller, client)
  claim if succeeds {
    upgrade_of(state, client) is some(upgrade)
      and result.installed == upgrade.installed
      and result.target == upgrade.target
  }

  viewer = access.viewer_for(state, caller, client)
  notebook = viewer.notebook(state)
  page = state.changes.all()
    .page(wanted.from, wanted.limit, (id, change) => { listed(notebook, wanted, id, change) })

  Upgrade { installed, target, .. } = viewer.client(state).upgrade
  Notes { installed, target, items: page.items, next: page.next }
}

// Whether the item is the client's own entry for this change, with a receipt only if it was
// acknowledged as it reads now.
pub spec fn is_right(state: State, client: Str, change: Str, item: EntryView) -> Bool {
  item.change == change
    and entry_of(state, client, change) == item.entry.value
    and item.version == item.entry.value.version()
    and (item.acknowledged is not none) == is_acknowledged(state, client, change)
    and if item.acknowledged is some(receipt) {
      acknowledgment_of(state, client, change) is some(saved)
        and receipt.by == saved.by
        and receipt.at == saved.at
    }
}

pub spec fn is_wanted(state: State, client: Str, change: Str, wanted: Wanted) -> Bool {
  entry_of(state, client, change) is some(entry)
    and (wanted.status is none or wanted.status == entry.status)
    and if wanted.unacknowledged {
      entry.actions.size > 0 and not is_acknowledged(state, client, change)
    }
}

// Returns none to leave the change off the page.
pub fn listed(notebook: Notebook, wanted: Wanted, id: Str, change: Change) -> EntryView? {
  spec client = notebook.viewer.client_id()
  spec is_stored = notebook.state.changes.row(id) == change
  claim if is_stored and result is some(item) { is_right(notebook.state, client, id, item) }
  claim if is_stored {
    (result is not none) == is_wanted(notebook.state, client, id, wanted)
  }

  entry = try notebook.plan.entry(change)
  if wanted.status is some(status) and status != entry.status { return none }
  receipt = acknowledgments.receipt(notebook.state, notebook.viewer, id, entry)
  if wanted.unacknowledged and (entry.actions.is_empty() or receipt is not none) { return none }
  view(id, entry, receipt)
}

pub fn one_entry(state: State, caller: SignedIn<Text>, client: Str, change: Str) -> EntryView {
  claim if succeeds { is_right(state, client, change, result) }
  claim succeeds
    == (may_view(state, caller, client) and entry_of(state, client, change) is not none)

  viewer = access.viewer_for(state, caller, client)
  entry = viewer.entry(state, change)
  view(change, entry, acknowledgments.receipt(state, viewer, change, entry))
}
