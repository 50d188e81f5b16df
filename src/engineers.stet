// The owner appoints and dismisses engineers. People are named by their account's id, since anyone
// can sign up under any name.
import error
import json { Json }
import server/http { Request, Response, Staff }
import server/members
import server/verbs { Verbs }
import ./access
import ./accounts { Person }
import ./giving_way { TooMuchWork }
import ./state { Administrators, database, engineer_role }

pub fn add_routes(edit router: http.Router<Text>) {
  router.read("GET /engineers", list)
  router.write("PUT /engineers/:id", appoint)
  router.write("DELETE /engineers/:id", dismiss)
}

data EngineerList is Json { engineers: List<Person> }

fn list(_: Staff<Text>) -> EngineerList {
  staff = database.members().list().items.filter(member => member.role >= engineer_role)
  EngineerList { engineers: staff.map(member => Person { id: member.id, name: member.name }) }
}

fn appoint(caller: Staff<Text>, request: Request, id: Str) -> Response {
  access.require_owner(caller)
  database.write(request, caller, (_, tx) => {
    members.set_role(edit tx, id, engineer_role, members.as_staff(caller), database)
    http.empty(204)
  })
}

// Nothing limits an engineer's places, so any more than this are ended first, in writes of their
// own.
const max_ended_in_write = 10_000

// An engineer can appoint themselves to any client, so their places there end along with the role.
fn dismiss(caller: Staff<Text>, request: Request, id: Str) -> Response {
  access.require_owner(caller)
  loop {
    outcome = giving_way.try_write(request, caller, (state, tx) => {
      if error.found(tx.members.get(id)).role < engineer_role { return http.empty(204) }

      // This comes first, so that a dismissal which it refuses ends no places.
      members.set_role(edit tx, id, 0, members.as_staff(caller), database)
      places = state.administrators.count_by(it => it.member, id)
      if places > max_ended_in_write { fail TooMuchWork {} }

      end_places(edit state.administrators, id)
      tx.withhold_stored_responses(id)
      http.empty(204)
    })

    if outcome is some(response) { return response }
    database.change(caller, (state, _) => {
      _ = state.administrators.remove_range_by(it => it.member, :exactly(id), max_ended_in_write)
    })
  }
}

fn end_places(edit administrators: Administrators, member: Str) {
  claim every key: (Text, Text) {
    administrators.row(key) == if key.1 == member { none } else { (old administrators).row(key) }
  }

  places = administrators.all_with_key(it => it.member, member).keys()
  for done, place in places {
    invariant every key: (Text, Text) {
      administrators.row(key)
        == if places[..done].has(key) { none } else { (old administrators).row(key) }
    }

    administrators.remove(place)
  }
}
