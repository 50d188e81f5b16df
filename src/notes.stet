// A client's notes. They're worked out on each request, so they're never out of date.
import format { Flat }
import json { Json }
import server/http { Request, SignedIn }
import server/verbs { Verbs }
import ./access
import ./acknowledgments { Receipt }
import ./entries { Entry }
import ./history { Status }
import ./paging { PageSize }
import ./state { database }

pub fn add_routes(edit router: http.Router<Text>) {
  router.read("GET /clients/:client/notes", list)
  router.read("GET /clients/:client/notes/:change", show)
}

data EntryView { change: Text, entry: Flat<Entry>, version: Text, acknowledged: Receipt? }
EntryView is Json { writes_null = true }

fn view(change: Str, entry: Entry, acknowledged: Receipt?) -> EntryView {
  EntryView { change, entry: Flat { value: entry }, version: entry.version(), acknowledged }
}

// Each page names its releases, so that a reader can tell if the upgrade changed between two pages.
data Notes { installed: Text, target: Text, items: List<EntryView>, next: Text? }
Notes is Json { writes_null = true }

// `unacknowledged` keeps only the entries whose actions are still to be acknowledged.
data Wanted is http.Query {
  status: Status?,
  unacknowledged: Bool = false,
  from: Text = "",
  limit: PageSize = 50,
}

fn list(caller: SignedIn<Text>, request: Request, client: Str, wanted: Wanted) -> Notes {
  database.read(request, state => {
    viewer = access.viewer_for(state, caller, client)
    upgrade = viewer.client(state).upgrade
    plan = state.plan(upgrade)
    page = state.changes.all().page(wanted.from, wanted.limit, (id, change) => {
      entry = try plan.entry(change)
      if wanted.status is some(status) and status != entry.status { return none }
      receipt = acknowledgments.receipt(state, viewer, id, entry)
      if wanted.unacknowledged and (entry.actions.is_empty() or receipt is not none) { return none }
      view(id, entry, receipt)
    })

    Notes {
      installed: upgrade.installed,
      target: upgrade.target,
      items: page.items,
      next: page.next,
    }
  })
}

fn show(caller: SignedIn<Text>, request: Request, client: Str, change: Str) -> EntryView {
  database.read(request, state => {
    viewer = access.viewer_for(state, caller, client)
    entry = viewer.entry(state, change)
    view(change, entry, acknowledgments.receipt(state, viewer, change, entry))
  })
}
