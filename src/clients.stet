// Engineers add clients, each with the upgrade that it's planning. upgrades.stet changes that.
import error
import format { Flat }
import json { Json }
import server/http { Created, Later, Reply, Request, Response, SignedIn, Staff }
import server/private_rows { Private }
import server/verbs { Verbs }
import ./access
import ./modules
import ./names { Title }
import ./paging { Page, Wanted }
import ./queries
import ./state { Client, database, State, Upgrade }

pub fn add_routes(edit router: http.Router<Text>) {
  router.read("GET /clients", list)
  router.read("GET /clients/:client", show)
  router.write("POST /clients", create)
}

pub data ClientView is Json { id: Text, name: Text, upgrade: Flat<Upgrade> }

pub fn view(id: Str, client: Client) -> ClientView {
  ClientView { id, name: client.name, upgrade: Flat { value: client.upgrade } }
}

pub fn view_for(state: State, caller: SignedIn<Text>, id: Str) -> ClientView {
  view(id, access.viewer_for(state, caller, id).client(state))
}

fn list(caller: SignedIn<Text>, request: Request, query: Later<Wanted>) -> Page<ClientView> {
  wanted = queries.read(request, query)
  database.read(request, state => {
    if access.may_see_every_client(caller) {
      rows = state.clients.all()
      return Page.of(rows.page(wanted.from, wanted.limit, (id, _) => view_for(state, caller, id)))
    }

    seats = state.administrators.all_with_key(it => it.member, caller.id)
    Page.of(seats.page(wanted.from, wanted.limit, ((id, _), _) => view_for(state, caller, id)))
  })
}

fn show(caller: SignedIn<Text>, client: Str) -> ClientView {
  view_for(database.state(), caller, client)
}

data NewClient is Json { name: Title, upgrade: Flat<Upgrade> }

fn create(engineer: Staff<Text>, request: Request, new: NewClient) -> Response {
  database.write(request, engineer, (state, tx) => {
    require_known(state, new.upgrade.value)
    (id, client) = (tx.new_id(), Client { name: new.name, upgrade: new.upgrade.value })
    state.clients.insert(id, Private(id, client))
    Created(view(id, client)).respond()
  })
}

pub fn require_known(state: State, upgrade: Upgrade) {
  _ = error.check_field("installed", state.releases.get(upgrade.installed), "isn't a known release")
  _ = error.check_field("target", state.releases.get(upgrade.target), "isn't a known release")
  modules.require_known(state, upgrade.modules)
}
