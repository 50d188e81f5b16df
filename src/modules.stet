// The application's modules. They're registered first, so that a misspelled one can't hide a change
// from the clients who use it.
import error
import json { Json }
import server/http { Created, Later, Reply, Request, Response, SignedIn, Staff }
import server/verbs { Verbs }
import ./access
import ./names { Name, Title }
import ./paging { Page, Wanted }
import ./queries
import ./state { database, Module, State }

pub fn add_routes(edit router: http.Router<Text>) {
  router.read("GET /modules", list)
  router.write("POST /modules", create)
}

data NamedModule is Json { name: Name, title: Title }

fn list(caller: SignedIn<Text>, request: Request, query: Later<Wanted>) -> Page<NamedModule> {
  wanted = queries.read(request, query)
  database.read(request, state => {
    access.require_catalog_reader(state, caller)
    Page.of(state.modules.all()
      .page(wanted.from, wanted.limit, (name, row) => { NamedModule { name, title: row.title } }))
  })
}

fn create(engineer: Staff<Text>, request: Request, new: NamedModule) -> Response {
  database.write(request, engineer, (state, _) => {
    if state.modules.has(new.name) { fail error.conflict("that module exists", code: "taken") }
    state.modules.insert(new.name, Module { title: new.title })
    Created(new).respond()
  })
}

pub fn require_known(state: State, names: [Name]) {
  for name in names {
    _ = error.check_field("modules", state.modules.get(name), "has a module that isn't known")
  }
}
