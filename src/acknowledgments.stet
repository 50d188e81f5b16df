// Administrators acknowledge the required actions of an entry.
import error
import json { Json }
import server/http { Request, Response, SignedIn }
import server/private_rows { Private }
import server/verbs { Verbs }
import ./access { Viewer }
import ./entries { Entry }
import ./forecasts { Forecast, is_unchanged }
import ./giving_way { TooMuchWork }
import ./plans { Outline }
import ./state { Acknowledgment, database, State }
import ./terms { entry_of }

pub fn add_routes(edit router: http.Router<Text>) {
  router.write("PUT /clients/:client/notes/:change/acknowledgment", acknowledge)
  router.write("DELETE /clients/:client/notes/:change/acknowledgment", withdraw)
}

pub data Receipt is Json { by: Text, at: Moment }

// Returns none unless the entry was acknowledged as it reads now. An engineer may have changed it.
pub fn receipt(state: State, viewer: Viewer, change: Str, entry: Entry) -> Receipt? {
  saved = try viewer.acknowledgment(state, change)
  if saved.version == entry.version() { Receipt { by: saved.by, at: saved.at } } else { none }
}

// Every other write waits while one compares entries. This many of the largest take about 15 ms.
pub const max_compared_in_write = 100

// Removes the others for good, so going back to an earlier target doesn't bring them back. Gives
// way if the forecast leaves too many entries to compare.
pub fn keep_identical(
  edit state: State,
  client: Str,
  before: Outline,
  after: Outline,
  forecast: Forecast?,
) {
  claim if succeeds {
    every key: (Text, Text) {
      if key.0 != client or is_unchanged(state.changes, key.1, before.plan(), after.plan()) {
        state.acknowledgments.row(key) == (old state).acknowledgments.row(key)
      } else {
        state.acknowledgments.row(key) is none
      }
    }
  }

  claim is_unchanged.calls.size <= max_compared_in_write

  (old_plan, new_plan) = ((copy before).plan(), (copy after).plan())
  keys = state.acknowledgments.all().under(client).keys()
  known = forecasts.of_move(forecast, before, after)
  var stale = List<(Text, Text)>(), compared = 0
  for done, key in keys {
    invariant is_unchanged.calls.size <= compared <= max_compared_in_write
    invariant every other: (Text, Text) {
      stale.has(other)
        == (keys[..done].has(other)
          and not is_unchanged(state.changes, other.1, old_plan, new_plan))
    }

    is_kept = known?.verdict(state.changes, key.1) else {
      if compared == max_compared_in_write { fail TooMuchWork {} }
      compared += 1
      is_unchanged(state.changes, key.1, old_plan, new_plan)
    }

    if not is_kept { stale.push(key) }
  }

  for done, key in stale {
    invariant identical(state.changes, (old state).changes)
    invariant every other: (Text, Text) {
      state.acknowledgments.row(other)
        == if stale[..done].has(other) { none } else { (old state).acknowledgments.row(other) }
    }

    state.acknowledgments.remove(key)
  }
}

// The version shows what the administrator read, which may have changed since.
data Seen is Json { version: Text }

fn acknowledge(
  caller: SignedIn<Text>,
  request: Request,
  client: Str,
  change: Str,
  seen: Seen,
) -> Response {
  database.write(request, caller, (state, tx) => {
    viewer = access.administrator_for(state, tx, client)
    entry = entry_to_acknowledge(state, viewer, change, seen)
    if receipt(state, viewer, change, entry) is some(earlier) { return http.json_of(200, earlier) }

    saved = Acknowledgment { version: seen.version, by: tx.user_id, at: tx.now }
    state.acknowledgments.put((client, change), Private(client, saved))
    http.json_of(200, Receipt { by: saved.by, at: saved.at })
  })
}

fn entry_to_acknowledge(state: State, viewer: Viewer, change: Str, seen: Seen) -> Entry {
  // Nobody acknowledges words that they weren't shown, and nobody is refused without cause.
  spec current = entry_of(state, viewer.client_id(), change)
  claim succeeds
    == (current is some(shown) and shown.version() == seen.version and shown.actions.size > 0)
  claim if succeeds { current == result }

  entry = viewer.entry(state, change)
  if seen.version != entry.version() {
    fail error.conflict("the entry has changed, so read it again", code: "changed")
  }

  if entry.actions.is_empty() {
    fail error.conflict("it requires no action", code: "no_action")
  }

  entry
}

fn withdraw(caller: SignedIn<Text>, request: Request, client: Str, change: Str) -> Response {
  database.write(request, caller, (state, tx) => {
    _ = access.administrator_for(state, tx, client)
    if not state.acknowledgments.has((client, change)) { fail error.not_found() }
    state.acknowledgments.remove((client, change))
    http.empty(204)
  })
}
