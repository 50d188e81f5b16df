// The list of releases that a client could aim at, with what each would mean for it.
import format { Flat }
import json { Json }
import server/http { Request, SignedIn }
import server/verbs { Verbs }
import ./access { may_view }
import ./counts { Counts }
import ./paging { PageSize }
import ./state { database, State, Upgrade }
import ./terms { upgrade_of }
import ./trees { Tree }

pub fn add_routes(edit router: http.Router<Text>) {
  router.read("GET /clients/:client/targets", list)
}

data Target is Json { release: Text, branch: Text, counts: Flat<Counts> }

// `installed` and `target` are the saved ones.
data Targets { installed: Text, target: Text, items: List<Target>, next: Text? }
Targets is Json { writes_null = true }

data Wanted is http.Query { from: Text = "", limit: PageSize = 50 }

fn list(caller: SignedIn<Text>, request: Request, client: Str, wanted: Wanted) -> Targets {
  database.read(request, state => page_of_targets(state, caller, client, wanted))
}

fn page_of_targets(state: State, caller: SignedIn<Text>, client: Str, wanted: Wanted) -> Targets {
  claim succeeds == may_view(state, caller, client)
  claim if succeeds {
    upgrade_of(state, client) is some(upgrade)
      and result.installed == upgrade.installed
      and result.target == upgrade.target
  }

  viewer = access.viewer_for(state, caller, client)
  tree = Tree(state.releases)
  totals = counts.of_every_target(viewer.notebook(state), tree)
  rows = state.releases.all_by(it => it.place)
  page = rows.page(wanted.from, wanted.limit, (name, release) => {
    Target {
      release: name,
      branch: release.branch,
      counts: Flat { value: totals[tree.number(name)] },
    }
  })

  Upgrade { installed, target, .. } = viewer.client(state).upgrade
  Targets { installed, target, items: page.items, next: page.next }
}
