// Clients, and the upgrade that each one is planning.
import error
import format { Flat }
import json { Json }
import server/http { Created, Later, Patch, Reply, Request, Response, SignedIn, Staff }
import server/private_rows { Private }
import server/verbs { Verbs }
import ./access { Viewer }
import ./acknowledgments
import ./forecasts { Forecast }
import ./giving_way
import ./modules
import ./names { Title }
import ./paging { Page, Wanted }
import ./plans { outline }
import ./queries
import ./state { Client, database, State, Upgrade }
import ./terms { is_identical, plan_of, upgrade_of }

pub fn add_routes(edit router: http.Router<Text>) {
  router.read("GET /clients", list)
  router.read("GET /clients/:client", show)
  router.write("POST /clients", create)
  router.write("PATCH /clients/:client", change_upgrade)
}

pub data ClientView is Json { id: Text, name: Text, upgrade: Flat<Upgrade> }

fn view(id: Str, client: Client) -> ClientView {
  ClientView { id, name: client.name, upgrade: Flat { value: client.upgrade } }
}

pub fn view_for(state: State, caller: SignedIn<Text>, id: Str) -> ClientView {
  view(id, access.viewer_for(state, caller, id).client(state))
}

fn list(caller: SignedIn<Text>, request: Request, query: Later<Wanted>) -> Page<ClientView> {
  wanted = queries.read(request, query)
  database.read(request, state => {
    if access.may_see_every_client(caller) {
      rows = state.clients.all()
      return Page.of(rows.page(wanted.from, wanted.limit, (id, _) => view_for(state, caller, id)))
    }

    seats = state.administrators.all_with_key(it => it.member, caller.id)
    Page.of(seats.page(wanted.from, wanted.limit, ((id, _), _) => view_for(state, caller, id)))
  })
}

fn show(caller: SignedIn<Text>, client: Str) -> ClientView {
  view_for(database.state(), caller, client)
}

data NewClient is Json { name: Title, upgrade: Flat<Upgrade> }

fn create(engineer: Staff<Text>, request: Request, new: NewClient) -> Response {
  database.write(request, engineer, (state, tx) => {
    require_known(state, new.upgrade.value)
    (id, client) = (tx.new_id(), Client { name: new.name, upgrade: new.upgrade.value })
    state.clients.insert(id, Private(id, client))
    Created(view(id, client)).respond()
  })
}

fn change_upgrade(
  caller: SignedIn<Text>,
  request: Request,
  client: Str,
  patch: Patch<Upgrade>,
) -> Response {
  // This only repeats if other writes got in first, and the request's time limit ends it.
  var forecast: Forecast? = none
  loop {
    snapshot = database.state()
    forecast = request.compute(() => {
      // The write makes the same checks, and it decides whether the request is refused.
      foresee(snapshot, caller, client, patch, earlier: forecast) catch _ { none }
    })

    outcome = giving_way.try_write(request, caller, (state, tx) => {
      viewer = access.administrator_for(state, tx, client)
      var row = viewer.client(state)
      row.upgrade = patch.applied_to(row.upgrade)
      require_known(state, row.upgrade)
      save_client(edit state, viewer, row, forecast)
      http.json_of(200, view(client, row))
    })

    if outcome is some(response) { return response }
  }
}

// A new upgrade keeps the acknowledgments of the entries that stay identical, and no others.
pub fn save_client(edit state: State, viewer: Viewer, row: Client, forecast: Forecast?) {
  spec id = viewer.client_id()
  claim state.clients.differs_only_at((old state).clients, id)
  claim identical(state, State {
    ..old state,
    clients: state.clients,
    acknowledgments: state.acknowledgments,
  })

  claim if succeeds { upgrade_of(state, id) == row.upgrade }

  spec is_same_upgrade = upgrade_of(old state, id) == row.upgrade
  claim if succeeds {
    every key: (Text, Text) {
      if key.0 != id or is_same_upgrade or is_identical(old state, state, id, key.1) {
        state.acknowledgments.row(key) == (old state).acknowledgments.row(key)
      } else {
        state.acknowledgments.row(key) is none
      }
    }
  }

  client = viewer.client_id()
  current = viewer.client(state).upgrade
  if row.upgrade != current {
    (before, after) = (outline(state.releases, current), outline(state.releases, row.upgrade))
    acknowledgments.keep_identical(edit state, client, before, after, forecast)
  }

  state.clients.put(client, Private(client, row))
}

fn foresee(
  snapshot: Frozen<State>,
  caller: SignedIn<Text>,
  client: Str,
  patch: Patch<Upgrade>,
  earlier: Forecast?,
) -> Forecast? {
  current = access.viewer_for(snapshot, caller, client).client(snapshot).upgrade
  wanted = patch.applied_to(current)
  require_known(snapshot, wanted)
  Forecast(
    snapshot,
    client,
    before: outline(snapshot.releases, current),
    after: outline(snapshot.releases, wanted),
    earlier,
  )
}

fn require_known(state: State, upgrade: Upgrade) {
  _ = error.check_field("installed", state.releases.get(upgrade.installed), "isn't a known release")
  _ = error.check_field("target", state.releases.get(upgrade.target), "isn't a known release")
  modules.require_known(state, upgrade.modules)
}
