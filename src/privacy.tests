// Each test runs the real server in two worlds that differ in one of Acme's secrets, and compares
// all that Bolt and a stranger are sent, by every route.
import server/scenarios { Reply, anonymous }
import server/two_worlds { Worlds }
import ./scenes { Account, Cast, add_client, set_up_catalog, shipped, with_server }

// Also returns Bolt and Cask. All three clients face Shared, and Bolt doesn't face Hidden.
fn set_up() -> (Cast, Account, Account) {
  owner = set_up_catalog()
  var cast = Cast { owner, acme: add_client(owner, "acme", "1.0", "2.2") }
  cast.post("Shared", [("2.0", shipped)], action: "Recalculate")
  cast.post("Hidden", [("2.2", shipped)], action: "Reindex")
  (bolt, cask) = (add_client(owner, "bolt", "1.0", "2.1"), add_client(owner, "cask", "1.0", "2.2"))
  expect cast.acme.ask(cast.ids["Shared"], "Is it urgent?").status() == 201
  (cast, bolt, cask)
}

// Bolt then uses the service, so that its ids, receipts, cursors and refusals are compared too.
fn carry_on(cast: Cast, bolt: Account, edit worlds: Worlds) {
  (acme, shared, hidden) = (cast.acme, cast.ids["Shared"], cast.ids["Hidden"])
  version = bolt.version(shared)
  expect bolt.send_acknowledgment(shared, version).status() == 200
  expect bolt.send_acknowledgment(hidden, version).status() == 404
  expect Account { ..acme, admin: bolt.admin }.send_acknowledgment(shared, version).status() == 404
  expect bolt.ask(shared, "Is it safe?").status() == 201
  bolt.set_target("2.0")
  worlds.also_get([
    "{bolt.path}/questions?limit=1",
    "{bolt.path}/questions?limit=2",
    "{bolt.path}/notes/{shared}/questions?limit=1",
    "{bolt.path}/questions?upgrade_to=2.0",
    "{bolt.path}/questions?upgrade_to=2.1&limit=1",
    "{bolt.path}/notes/{shared}/questions?upgrade_to=2.1&limit=1",
    "{bolt.path}/notes?unacknowledged=true",
    "{bolt.path}/notes?target=2.2",
    "{bolt.path}/notes/{hidden}?target=2.2",
    "{bolt.path}/targets?limit=2",
    "{acme.path}/notes?target=2.2",
  ])
}

fn expect_kept_secret(make_secret: concurrent fn(Cast) -> Reply) {
  two_worlds.run(with_server, worlds => {
    (cast, bolt, _) = set_up()
    outsiders = [bolt.admin, anonymous()]
    _ = worlds.secretly(owner: cast.acme.admin, outsiders, () => make_secret(cast))
    carry_on(cast, bolt, edit worlds)
  })
}

test "nobody else can tell that a client changed its upgrade" with scenarios {
  set_time_limit(5m)
  expect_kept_secret(cast => {
    cast.acme.admin.patch(cast.acme.path, `{"installed":"2.0","target":"1.2","modules":["stock"]}`)
  })
}

test "nobody else can tell that a client acknowledged an entry" with scenarios {
  set_time_limit(5m)
  expect_kept_secret(cast => cast.acme.send_acknowledgment(cast.ids["Shared"]))
}

test "a question leaves no trace among those that do reach a client" with scenarios {
  set_time_limit(5m)
  expect_kept_secret(cast => cast.acme.ask(cast.ids["Hidden"], "Why?"))
}

test "nobody else can tell which client asked a question" with scenarios {
  set_time_limit(5m)
  two_worlds.run(with_server, worlds => {
    (cast, bolt, cask) = set_up()
    _ = worlds.secretly_either(
      owner: cast.acme.admin,
      outsiders: [bolt.admin, anonymous()],
      () => cast.acme.ask(cast.ids["Shared"], "Why?"),
      () => cask.ask(cast.ids["Shared"], "Why?"),
    )
    carry_on(cast, bolt, edit worlds)
  })
}

fn ask_with_upgrade(cast: Cast, upgrade: Str) -> Reply {
  cast.acme.change_upgrade(upgrade)
  cast.acme.ask(cast.ids["Shared"], "Why?")
}

test "nobody else can tell which upgrade a question was asked about" with scenarios {
  set_time_limit(5m)
  two_worlds.run(with_server, worlds => {
    (cast, bolt, _) = set_up()
    _ = worlds.secretly_either(
      owner: cast.acme.admin,
      outsiders: [bolt.admin, anonymous()],
      () => ask_with_upgrade(cast, `{"installed":"1.0","target":"2.1"}`),  // as Bolt's is
      () => ask_with_upgrade(cast, `{"installed":"1.1","target":"2.0"}`),
    )
    carry_on(cast, bolt, edit worlds)
  })
}
