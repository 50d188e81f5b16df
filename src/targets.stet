// The list of releases that a client could aim at, with what each would mean for it.
import error
import format { Flat }
import json { Json }
import server/http { Later, Request, SignedIn }
import server/verbs { Verbs }
import ./access { may_view }
import ./counts { Counts }
import ./names { Name }
import ./paging { PageSize }
import ./queries
import ./state { database, State, Upgrade }
import ./terms { upgrade_of }
import ./trails { Trail }
import ./trees { Tree }

pub fn add_routes(edit router: http.Router<Text>) {
  router.read("GET /clients/:client/targets", list)
}

data Target is Json { release: Text, branch: Text, counts: Flat<Counts> }

// `installed` and `target` are the saved ones.
data Targets { installed: Text, target: Text, items: List<Target>, next: Text? }
Targets is Json { writes_null = true }

// `has` is a change's id. `branch` isn't a Name, so that an outsider gets 404 however it's spelled.
data Wanted is http.Query {
  branch: Text?,
  has: Text?,
  nothing_missing: Bool = false,
  from: Text = "",
  limit: PageSize = 50,
}

fn list(caller: SignedIn<Text>, request: Request, client: Str, query: Later<Wanted>) -> Targets {
  wanted = queries.read(request, query)
  database.read(request, state => page_of_targets(state, caller, client, wanted))
}

fn page_of_targets(state: State, caller: SignedIn<Text>, client: Str, wanted: Wanted) -> Targets {
  claim succeeds
    == (may_view(state, caller, client)
      and (if wanted.branch is some(branch) { first_release(state, branch) is not none })
      and (if wanted.has is some(id) { state.changes.has(id) }))
  claim if succeeds {
    upgrade_of(state, client) is some(upgrade)
      and result.installed == upgrade.installed
      and result.target == upgrade.target
  }

  viewer = access.viewer_for(state, caller, client)
  Upgrade { installed, target, .. } = viewer.client(state).upgrade
  if wanted.branch is some(branch) {
    _ = error.check_field("branch", first_release(state, branch), "isn't a known branch")
  }

  tree = Tree(state.releases)
  needed = wanted.has.map(id => {
    change = error.check_field("has", state.changes.get(id), "isn't a known change")
    Trail(tree, change.history, tree.number(installed))
  })

  totals = counts.of_every_target(viewer.notebook(state), tree)
  rows = state.releases.all_by(it => it.place)
  page = rows.page(wanted.from, wanted.limit, (name, release) => {
    number = tree.number(name)
    if wanted.branch is some(branch) and branch != release.branch { return none }
    if needed is some(trail) and not trail.at(number).has_change() { return none }
    if wanted.nothing_missing and totals[number].missing > 0 { return none }
    Target { release: name, branch: release.branch, counts: Flat { value: totals[number] } }
  })

  Targets { installed, target, items: page.items, next: page.next }
}

fn first_release(state: State, branch: Str) -> Name? {
  state.releases.all_by(it => it.place).under(branch).limit(1).keys().first()
}
