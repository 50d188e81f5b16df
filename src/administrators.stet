// Engineers say who administers each client.
import error
import json { Json }
import server/http { Request, Response, SignedIn, Staff }
import server/verbs { Verbs }
import ./access
import ./accounts { Person }
import ./state { Administrator, database }

pub fn add_routes(edit router: http.Router<Text>) {
  router.read("GET /clients/:client/administrators", list)
  router.write("PUT /clients/:client/administrators/:id", appoint)
  router.write("DELETE /clients/:client/administrators/:id", dismiss)
}

const max_administrators = 1_000

data AdministratorList is Json { administrators: List<Person> }

fn list(caller: SignedIn<Text>, client: Str) -> AdministratorList {
  state = database.state()
  viewer = access.viewer_for(state, caller, client)
  keys = state.administrators.all().under(viewer.client_id()).keys()
  AdministratorList { administrators: keys.map(((_, id)) => accounts.person(id)) }
}

fn appoint(engineer: Staff<Text>, request: Request, client: Str, id: Str) -> Response {
  database.write(request, engineer, (state, tx) => {
    if not state.clients.has(client) or tx.members.get(id) is none { fail error.not_found() }
    state.administrators.put((client, id), Administrator {})
    if state.administrators.count_under(client) > max_administrators {
      fail error.conflict(
        "a client has at most {max_administrators} administrators",
        code: "too_many",
      )
    }

    http.empty(204)
  })
}

fn dismiss(engineer: Staff<Text>, request: Request, client: Str, id: Str) -> Response {
  database.write(request, engineer, (state, tx) => {
    if not state.administrators.has((client, id)) { fail error.not_found() }
    state.administrators.remove((client, id))
    tx.withhold_stored_responses(id)
    http.empty(204)
  })
}
