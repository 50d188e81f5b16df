// The owner appoints and dismisses engineers. People are named by their account's id, since anyone
// can sign up under any name.
import json { Json }
import server/http { Request, Response, Staff }
import server/members
import server/verbs { Verbs }
import ./access
import ./accounts { Person }
import ./state { database, engineer_role }

pub fn add_routes(edit router: http.Router<Text>) {
  router.read("GET /engineers", list)
  router.write("PUT /engineers/:id", appoint)
  router.write("DELETE /engineers/:id", dismiss)
}

data Engineers is Json { engineers: List<Person> }

fn list(_: Staff<Text>) -> Engineers {
  staff = database.members().list().items.filter(member => member.role >= engineer_role)
  Engineers { engineers: staff.map(member => Person { id: member.id, name: member.name }) }
}

fn appoint(caller: Staff<Text>, request: Request, id: Str) -> Response {
  set_role(caller, request, id, engineer_role)
}

fn dismiss(caller: Staff<Text>, request: Request, id: Str) -> Response {
  set_role(caller, request, id, 0)
}

fn set_role(caller: Staff<Text>, request: Request, id: Str, role: Int) -> Response {
  access.require_owner(caller)
  database.write(request, caller, (_, tx) => {
    members.set_role(edit tx, id, role, members.as_staff(caller), database)
    http.empty(204)
  })
}
