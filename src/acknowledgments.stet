// Administrators acknowledge the required actions of an entry.
import error
import json { Json }
import server/http { Request, Response, SignedIn }
import server/private_rows { Private }
import server/verbs { Verbs }
import ./access { Viewer }
import ./entries { Entry }
import ./state { Acknowledgment, database, State }
import ./terms { entry_of }

pub fn add_routes(edit router: http.Router<Text>) {
  router.write("PUT /clients/:client/notes/:change/acknowledgment", acknowledge)
  router.write("DELETE /clients/:client/notes/:change/acknowledgment", withdraw)
}

pub data Receipt is Json { by: Text, at: Moment }

// Returns none unless the entry was acknowledged as it reads now. An engineer may have changed it.
pub fn receipt(state: State, viewer: Viewer, change: Str, entry: Entry) -> Receipt? {
  saved = try viewer.acknowledgment(state, change)
  if saved.version == entry.version() { Receipt { by: saved.by, at: saved.at } } else { none }
}

// The version shows what the administrator read, which may have changed since.
data Seen is Json { version: Text }

fn acknowledge(
  caller: SignedIn<Text>,
  request: Request,
  client: Str,
  change: Str,
  seen: Seen,
) -> Response {
  database.write(request, caller, (state, tx) => {
    viewer = access.administrator_for(state, tx, client)
    entry = entry_to_acknowledge(state, viewer, change, seen)
    if receipt(state, viewer, change, entry) is some(earlier) { return http.json_of(200, earlier) }

    saved = Acknowledgment { version: seen.version, by: tx.user_id, at: tx.now }
    state.acknowledgments.put((client, change), Private(client, saved))
    http.json_of(200, Receipt { by: saved.by, at: saved.at })
  })
}

fn entry_to_acknowledge(state: State, viewer: Viewer, change: Str, seen: Seen) -> Entry {
  // Nobody acknowledges words that they weren't shown, and nobody is refused without cause.
  spec current = entry_of(state, viewer.client_id(), change)
  claim succeeds
    == (current is some(shown) and shown.version() == seen.version and shown.actions.size > 0)
  claim if succeeds { current == result }

  entry = viewer.notebook(state).entry(change)
  if seen.version != entry.version() {
    fail error.conflict("the entry has changed, so read it again", code: "changed")
  }

  if entry.actions.is_empty() {
    fail error.conflict("it requires no action", code: "no_action")
  }

  entry
}

fn withdraw(caller: SignedIn<Text>, request: Request, client: Str, change: Str) -> Response {
  database.write(request, caller, (state, tx) => {
    _ = access.administrator_for(state, tx, client)
    if not state.acknowledgments.has((client, change)) { fail error.not_found() }
    state.acknowledgments.remove((client, change))
    http.empty(204)
  })
}
