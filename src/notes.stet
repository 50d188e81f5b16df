// A client's notes. They're worked out on each request, so they're never out of date.
import error
import format { Flat }
import json { Json }
import server/http { Later, Request, SignedIn }
import server/verbs { Verbs }
import ./access { may_view }
import ./acknowledgments { Receipt }
import ./entries { Entry }
import ./history { Status }
import ./paging { PageSize }
import ./posts { Change }
import ./previews { Preview }
import ./queries
import ./state { database, State, Upgrade }
import ./terms { acknowledgment_of, entry_at, is_known_target, stays_acknowledged, upgrade_of }

pub fn add_routes(edit router: http.Router<Text>) {
  router.read("GET /clients/:client/notes", list)
  router.read("GET /clients/:client/notes/:change", show)
}

pub data EntryView { change: Text, entry: Flat<Entry>, version: Text, acknowledged: Receipt? }
EntryView is Json { writes_null = true }

fn view(change: Str, entry: Entry, acknowledged: Receipt?) -> EntryView {
  EntryView { change, entry: Flat { value: entry }, version: entry.version(), acknowledged }
}

// Each page names its releases, so that a reader can tell if the upgrade changed between two pages.
data Notes { installed: Text, target: Text, items: List<EntryView>, next: Text? }
Notes is Json { writes_null = true }

// `target` asks for a preview. It isn't a Name, so that an outsider gets 404 however it's spelled.
data Aim is http.Query { target: Text? }

// `unacknowledged` keeps only the entries whose actions are still to be acknowledged.
pub data Wanted is http.Query {
  target: Text?,
  status: Status?,
  unacknowledged: Bool = false,
  from: Text = "",
  limit: PageSize = 50,
}

fn list(caller: SignedIn<Text>, request: Request, client: Str, query: Later<Wanted>) -> Notes {
  wanted = queries.read(request, query)
  database.read(request, state => page_of_notes(state, caller, client, wanted))
}

fn show(
  caller: SignedIn<Text>,
  request: Request,
  client: Str,
  change: Str,
  query: Later<Aim>,
) -> EntryView {
  aim = queries.read(request, query)
  database.read(request, state => one_entry(state, caller, client, aim.target, change))
}

fn page_of_notes(state: State, caller: SignedIn<Text>, client: Str, wanted: Wanted) -> Notes {
  claim succeeds == (may_view(state, caller, client) and is_known_target(state, wanted.target))
  claim if succeeds {
    upgrade_of(state, client) is some(upgrade)
      and result.installed == upgrade.installed
      and result.target == (wanted.target else upgrade.target)
  }

  viewer = access.viewer_for(state, caller, client)
  preview = Preview(state, viewer, wanted.target)
  page = state.changes.all()
    .page(wanted.from, wanted.limit, (id, change) => { listed(preview, wanted, id, change) })

  Upgrade { installed, target, .. } = viewer.client(state).upgrade
  Notes { installed, target: wanted.target else target, items: page.items, next: page.next }
}

// Whether the item is the client's own entry for this change, with a receipt only if it was
// acknowledged as it reads now, and the target would keep that.
pub spec fn is_right(
  state: State,
  client: Str,
  target: Text?,
  change: Str,
  item: EntryView,
) -> Bool {
  item.change == change
    and entry_at(state, client, target, change) == item.entry.value
    and item.version == item.entry.value.version()
    and (item.acknowledged is not none) == stays_acknowledged(state, client, target, change)
    and if item.acknowledged is some(receipt) {
      acknowledgment_of(state, client, change) is some(saved)
        and receipt.by == saved.by
        and receipt.at == saved.at
    }
}

pub spec fn belongs_on_page(
  state: State,
  client: Str,
  target: Text?,
  change: Str,
  wanted: Wanted,
) -> Bool {
  entry_at(state, client, target, change) is some(entry)
    and (wanted.status is none or wanted.status == entry.status)
    and if wanted.unacknowledged {
      entry.actions.size > 0 and not stays_acknowledged(state, client, target, change)
    }
}

// Returns none to leave the change off the page.
pub fn listed(preview: Preview, wanted: Wanted, id: Str, change: Change) -> EntryView? {
  spec client = preview.saved.viewer.client_id()
  spec is_stored = preview.saved.state.changes.row(id) == change
  claim if is_stored and result is some(item) {
    is_right(preview.saved.state, client, preview.target, id, item)
  }

  claim if is_stored {
    (result is not none) == belongs_on_page(preview.saved.state, client, preview.target, id, wanted)
  }

  entry = try preview.entry(change)
  if wanted.status is some(status) and status != entry.status { return none }
  receipt = preview.receipt(id, change, entry)
  if wanted.unacknowledged and (entry.actions.is_empty() or receipt is not none) { return none }
  view(id, entry, receipt)
}

pub fn one_entry(
  state: State,
  caller: SignedIn<Text>,
  client: Str,
  target: Text?,
  id: Str,
) -> EntryView {
  claim if succeeds { is_right(state, client, target, id, result) }
  claim succeeds
    == (may_view(state, caller, client)
      and is_known_target(state, target)
      and entry_at(state, client, target, id) is not none)

  viewer = access.viewer_for(state, caller, client)
  preview = Preview(state, viewer, target)
  change = error.found(state.changes.get(id))
  entry = error.found(preview.entry(change))
  view(id, entry, preview.receipt(id, change, entry))
}
