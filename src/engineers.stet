// The owner appoints and dismisses engineers. People are named by their account's id, since anyone
// can sign up under any name.
import json { Json }
import server/http { Request, Response, Staff }
import server/members
import server/verbs { Verbs }
import ./access
import ./accounts { Person }
import ./state { database, engineer_role, owner_role }

pub fn add_routes(edit router: http.Router<Text>) {
  router.read("GET /engineers", list)
  router.write("PUT /engineers/:id", appoint)
  router.write("DELETE /engineers/:id", dismiss)
}

// Does nothing unless OWNER_NAME is new. A new owner outranks the earlier ones, and so can dismiss
// one whose account was lost.
pub fn add_owner() {
  highest = database.members().list().items.map(member => member.role).max() else 0
  role = max(owner_role, highest + 1)
  members.add_admin_from_env("OWNER_NAME", "OWNER_PASSWORD", database, role)
}

data Engineers is Json { engineers: List<Person> }

fn list(_: Staff<Text>) -> Engineers {
  staff = database.members().list().items.filter(member => member.role >= engineer_role)
  Engineers { engineers: staff.map(member => Person { id: member.id, name: member.name }) }
}

fn appoint(caller: Staff<Text>, request: Request, id: Str) -> Response {
  set_role(caller, request, id, engineer_role)
}

fn dismiss(caller: Staff<Text>, request: Request, id: Str) -> Response {
  set_role(caller, request, id, 0)
}

fn set_role(caller: Staff<Text>, request: Request, id: Str, role: Int) -> Response {
  access.require_owner(caller)
  database.write(request, caller, (_, tx) => {
    members.set_role(edit tx, id, role, members.as_staff(caller), database)
    http.empty(204)
  })
}
