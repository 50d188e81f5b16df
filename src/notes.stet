// A client's notes. They're worked out on each request, so they're never out of date.
import error
import format { Flat }
import json { Json }
import server/http { Request, SignedIn }
import server/verbs { Verbs }
import ./access
import ./entries { Entry }
import ./history { Status }
import ./paging { PageSize }
import ./state { database }

pub fn add_routes(edit router: http.Router<Text>) {
  router.read("GET /clients/:client/notes", list)
  router.read("GET /clients/:client/notes/:change", show)
}

data EntryView is Json { change: Text, entry: Flat<Entry> }

// Each page names its releases, so that a reader can tell if the upgrade changed between two pages.
data Notes { installed: Text, target: Text, items: List<EntryView>, next: Text? }
Notes is Json { writes_null = true }

data Wanted is http.Query { status: Status?, from: Text = "", limit: PageSize = 50 }

fn list(caller: SignedIn<Text>, request: Request, client: Str, wanted: Wanted) -> Notes {
  database.read(request, state => {
    upgrade = access.viewer_for(state, caller, client).client(state).upgrade
    plan = state.plan(upgrade)
    page = state.changes.all().page(wanted.from, wanted.limit, (id, change) => {
      entry = try plan.entry(change)
      if wanted.status is some(status) and status != entry.status { return none }
      EntryView { change: id, entry: Flat { value: entry } }
    })

    Notes {
      installed: upgrade.installed,
      target: upgrade.target,
      items: page.items,
      next: page.next,
    }
  })
}

fn show(caller: SignedIn<Text>, request: Request, client: Str, change: Str) -> EntryView {
  database.read(request, state => {
    plan = state.plan(access.viewer_for(state, caller, client).client(state).upgrade)
    entry = error.found(plan.entry(error.found(state.changes.get(change))))
    EntryView { change, entry: Flat { value: entry } }
  })
}
