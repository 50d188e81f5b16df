// Signing up and logging in. A new account can do nothing until it's given a role.
import json { Json }
import server/http { Anyone, NoLimit, Request, Response, SignedIn }
import server/members
import server/verbs { Verbs }
import ./state { database }

pub fn add_routes(edit router: http.Router<Text>) {
  router.read("GET /me", show_caller)
  router.write("POST /logout", log_out)

  // These hash a password, so they get a longer time limit.
  router.with(members.slow, group => {
    group.write("POST /join", join)
    group.write("POST /login", log_in)
  })
}

// server/members limits the rate of these two.
fn join(_: Anyone<NoLimit>, request: Request) -> Response {
  members.sign_up_by_name(request, database)
}

fn log_in(_: Anyone<NoLimit>, request: Request) -> Response {
  members.log_in_by_name(request, database)
}

fn log_out(caller: SignedIn<Text>, request: Request) -> Response {
  members.log_out(request, caller, database)
}

pub data Person is Json { id: Text, name: Text }

pub fn person(id: Str) -> Person {
  member = database.members().get(id) else panic("accounts are never removed")
  Person { id, name: member.name }
}

fn show_caller(caller: SignedIn<Text>) -> Person { person(caller.id) }
