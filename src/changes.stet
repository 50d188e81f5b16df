// Engineers post changes, and record where each was shipped, copied or reversed.
import error
import format { Flat }
import json { Json }
import server/http { Created, Later, Patch, Reply, Request, Response, Staff }
import server/verbs { Verbs }
import ./history { Event, Record }
import ./modules
import ./names { Instructions, Name }
import ./paging { Page, Wanted }
import ./posts { Change, max_records, Post }
import ./queries
import ./state { database, State }

pub fn add_routes(edit router: http.Router<Text>) {
  router.read("GET /changes", list)
  router.read("GET /changes/:id", show)
  router.write("PATCH /changes/:id", correct)
  router.write("PUT /changes/:id/history/:release", put_record)
  router.write("DELETE /changes/:id/history/:release", delete_record)

  // The largest change has 290 KB of text, and JSON can take six bytes to write one.
  router.with(http.Options { max_body: 2 << 20 }, group => group.write("POST /changes", create))
}

data ChangeView is Json { id: Text, post: Flat<Post>, history: List<Record> }

fn view(id: Str, change: Change) -> ChangeView {
  ChangeView { id, post: Flat { value: change.post }, history: change.history }
}

fn list(_: Staff<Text>, request: Request, query: Later<Wanted>) -> Page<ChangeView> {
  wanted = queries.read(request, query)
  database.read(request, state => {
    Page.of(state.changes.all().page(wanted.from, wanted.limit, (id, change) => view(id, change)))
  })
}

fn show(_: Staff<Text>, id: Str) -> ChangeView {
  view(id, error.found(database.state().changes.get(id)))
}

// `action` tells a null from a field that was left out.
data Happening is Json { event: Event, action: Instructions?? }
data NewRecord is Json { release: Name, happening: Flat<Happening> }
data NewChange is Json { post: Flat<Post>, history: List<NewRecord> = [] }

fn create(engineer: Staff<Text>, request: Request, new: NewChange) -> Response {
  database.write(request, engineer, (state, tx) => {
    modules.require_known(state, new.post.value.modules)
    var change = Change { post: new.post.value, history: [] }
    for record in new.history {
      add_record(state, edit change, record.release, record.happening.value)
    }

    id = tx.new_id()
    state.changes.insert(id, change)
    Created(view(id, change)).respond()
  })
}

fn correct(engineer: Staff<Text>, request: Request, id: Str, patch: Patch<Post>) -> Response {
  database.write(request, engineer, (state, _) => {
    var change = error.found(state.changes.get(id))
    change.post = patch.applied_to(change.post)
    modules.require_known(state, change.post.modules)
    state.changes.put(id, change)
    http.json_of(200, view(id, change))
  })
}

// Replaces whatever was recorded for this change in this release.
fn put_record(
  engineer: Staff<Text>,
  request: Request,
  id: Str,
  release: Name,
  happening: Happening,
) -> Response {
  database.write(request, engineer, (state, _) => {
    var change = error.found(state.changes.get(id))
    change.history.retain(record => record.release != release)
    add_record(state, edit change, release, happening)
    state.changes.put(id, change)
    http.json_of(200, view(id, change))
  })
}

fn delete_record(engineer: Staff<Text>, request: Request, id: Str, release: Name) -> Response {
  database.write(request, engineer, (state, _) => {
    var change = error.found(state.changes.get(id))
    change.history.remove(
      error.found(change.history.find_where(record => record.release == release))
    )
    state.changes.put(id, change)
    http.json_of(200, view(id, change))
  })
}

fn add_record(state: State, edit change: Change, release: Name, happening: Happening) {
  _ = error.check_field("release", state.releases.get(release), "isn't a known release")
  is_first = change.history.all(record => record.release != release)
  error.check(is_first, "a change has one record for each release")
  if change.history.size >= max_records {
    fail error.conflict("a change has at most {max_records} records", code: "too_many")
  }

  change.history.push(Record { release, event: happening.event, action: happening.left_action() })
}

// A reversal has to say what it leaves, so that an action isn't dropped by oversight.
fn Happening.left_action(self) -> Instructions? {
  if @event is :reversed {
    return error.check_field("action", @action, "is needed, or null if the reversal leaves none")
  }

  error.check(@action is not some(some(_)), "only a reversal has an action of its own")
  none
}
