// The application's releases. Each follows one earlier release, so together they form a tree, and
// each branch is one line of it.
import error
import json { Json }
import server/http { Created, Later, Reply, Request, Response, SignedIn, Staff }
import server/verbs { Verbs }
import ./access
import ./names { Name }
import ./paging { Page, Wanted }
import ./queries
import ./state { database, Release, State }

pub fn add_routes(edit router: http.Router<Text>) {
  router.read("GET /releases", list)
  router.write("POST /releases", create)
  router.write("DELETE /releases/:release", delete)
}

data NamedRelease { name: Name, branch: Name, follows: Name? }
NamedRelease is Json { writes_null = true }

fn list(caller: SignedIn<Text>, request: Request, query: Later<Wanted>) -> Page<NamedRelease> {
  wanted = queries.read(request, query)
  database.read(request, state => {
    access.require_catalog_reader(state, caller)
    rows = state.releases.all_by(it => it.place)
    Page.of(rows.page(wanted.from, wanted.limit, (name, release) => {
      NamedRelease { name, branch: release.branch, follows: release.follows }
    }))
  })
}

fn create(engineer: Staff<Text>, request: Request, new: NamedRelease) -> Response {
  database.write(request, engineer, (state, _) => {
    if state.releases.has(new.name) { fail error.conflict("that release exists", code: "taken") }
    depth = depth_of(state, new)
    state.releases.insert(new.name, Release { branch: new.branch, follows: new.follows, depth })
    Created(new).respond()
  })
}

// Fails unless the release is the very first, starts a new branch, or goes on the end of its own.
fn depth_of(state: State, new: NamedRelease) -> Int {
  follows = new.follows else {
    error.check(state.releases.size() == 0, "only the first release may follow no other")
    return 0
  }

  parent = error.check_field("follows", state.releases.get(follows), "isn't a known release")
  latest = state.releases.all_by(it => it.place).under(new.branch).reversed().limit(1).keys()
  if latest.any(name => name != follows) {
    fail error.conflict("it has to follow its branch's latest release", code: "not_latest")
  }

  parent.depth + 1
}

// This is for a release that was registered by mistake. The store refuses if it's in use.
fn delete(engineer: Staff<Text>, request: Request, release: Name) -> Response {
  database.write(request, engineer, (state, _) => {
    if not state.releases.has(release) { fail error.not_found() }
    state.releases.remove(release)
    http.empty(204)
  })
}
