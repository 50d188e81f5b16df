// Engineers post changes, and correct what they wrote.
import error
import format { Flat }
import json { Json }
import server/http { Created, Patch, Reply, Request, Response, Staff }
import server/verbs { Verbs }
import ./history { Record }
import ./modules
import ./paging { Page, Wanted }
import ./posts { Change, Post }
import ./state { database }

pub fn add_routes(edit router: http.Router<Text>) {
  router.read("GET /changes", list)
  router.read("GET /changes/:id", show)
  router.write("POST /changes", create)
  router.write("PATCH /changes/:id", correct)
}

pub data ChangeView is Json { id: Text, post: Flat<Post>, history: List<Record> }

pub fn view(id: Str, change: Change) -> ChangeView {
  ChangeView { id, post: Flat { value: change.post }, history: change.history }
}

fn list(_: Staff<Text>, request: Request, wanted: Wanted) -> Page<ChangeView> {
  database.read(request, state => {
    Page.of(state.changes.all().page(wanted.from, wanted.limit, (id, change) => view(id, change)))
  })
}

fn show(_: Staff<Text>, id: Str) -> ChangeView {
  view(id, error.found(database.state().changes.get(id)))
}

fn create(engineer: Staff<Text>, request: Request, post: Post) -> Response {
  database.write(request, engineer, (state, tx) => {
    modules.require_known(state, post.modules)
    (id, change) = (tx.new_id(), Change { post, history: [] })
    state.changes.insert(id, change)
    Created(view(id, change)).respond()
  })
}

fn correct(engineer: Staff<Text>, request: Request, id: Str, patch: Patch<Post>) -> Response {
  database.write(request, engineer, (state, _) => {
    var change = error.found(state.changes.get(id))
    change.post = patch.applied_to(change.post)
    modules.require_known(state, change.post.modules)
    state.changes.put(id, change)
    http.json_of(200, view(id, change))
  })
}
