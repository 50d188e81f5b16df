// The application's modules. They're registered first, so that a misspelled one can't hide a change
// from the clients who use it.
import error
import json { Json }
import server/http { Created, Reply, Request, Response, Staff }
import server/verbs { Verbs }
import ./names { Name, Title }
import ./state { database, Module, State }

pub fn add_routes(edit router: http.Router<Text>) { router.write("POST /modules", create) }

data NamedModule is Json { name: Name, title: Title }

fn create(engineer: Staff<Text>, request: Request, new: NamedModule) -> Response {
  database.write(request, engineer, (state, _) => {
    if state.modules.has(new.name) { fail error.conflict("that module exists", code: "taken") }
    state.modules.insert(new.name, Module { title: new.title })
    Created(new).respond()
  })
}

pub fn require_known(state: State, names: [Name]) {
  for name in names {
    _ = error.check_field("modules", state.modules.get(name), "has a module that isn't known")
  }
}
