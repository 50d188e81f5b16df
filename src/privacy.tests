// Each test runs the real server in two worlds that differ in one of Acme's secrets, and compares
// all that Bolt and a stranger are sent, by every route.
import server/scenarios { Reply, anonymous }
import server/two_worlds { Worlds }
import ./scenes { Account, add_client, post_change, record, set_up_catalog, shipped, with_server }

// All three clients face `shared`, and Bolt doesn't face `hidden`.
data Cast { acme: Account, bolt: Account, cask: Account, shared: Text, hidden: Text }

fn set_up() -> Cast {
  eve = set_up_catalog()
  shared = post_change(eve, "Rounding", action: "Recalculate")
  hidden = post_change(eve, "Export", action: "Reindex")
  record(eve, shared, "2.0", shipped)
  record(eve, hidden, "2.2", shipped)
  acme = add_client(eve, "acme", "1.0", "2.2")
  (bolt, cask) = (add_client(eve, "bolt", "1.0", "2.1"), add_client(eve, "cask", "1.0", "2.2"))
  expect acme.ask(shared, "Is it urgent?").status() == 201
  Cast { acme, bolt, cask, shared, hidden }
}

// Bolt then uses the service, so that its ids, receipts, cursors and refusals are compared too.
fn Cast.carry_on(self, edit worlds: Worlds) {
  version = @bolt.version(@shared)
  expect @bolt.send_acknowledgment(@shared, version).status() == 200
  expect @bolt.send_acknowledgment(@hidden, version).status() == 404
  expect Account { ..@acme, admin: @bolt.admin }.send_acknowledgment(@shared, version).status()
    == 404
  expect @bolt.ask(@shared, "Is it safe?").status() == 201
  @bolt.set_target("2.0")
  worlds.also_get([
    "{@bolt.path}/questions?limit=1",
    "{@bolt.path}/questions?limit=2",
    "{@bolt.path}/notes/{@shared}/questions?limit=1",
    "{@bolt.path}/questions?upgrade_to=2.0",
    "{@bolt.path}/questions?upgrade_to=2.1&limit=1",
    "{@bolt.path}/notes/{@shared}/questions?upgrade_to=2.1&limit=1",
    "{@bolt.path}/notes?unacknowledged=true",
    "{@bolt.path}/notes?target=2.2",
    "{@bolt.path}/notes/{@hidden}?target=2.2",
    "{@bolt.path}/targets?limit=2",
    "{@acme.path}/notes?target=2.2",
  ])
}

fn expect_kept_secret(make_secret: concurrent fn(Cast) -> Reply) {
  two_worlds.run(with_server, worlds => {
    cast = set_up()
    outsiders = [cast.bolt.admin, anonymous()]
    _ = worlds.secretly(owner: cast.acme.admin, outsiders, () => make_secret(cast))
    cast.carry_on(edit worlds)
  })
}

test "nobody else can tell that a client changed its upgrade" with scenarios {
  set_time_limit(5m)
  expect_kept_secret(cast => {
    cast.acme.admin.patch(cast.acme.path, `{"installed":"2.0","target":"1.2","modules":["stock"]}`)
  })
}

test "nobody else can tell that a client acknowledged an entry" with scenarios {
  set_time_limit(5m)
  expect_kept_secret(cast => cast.acme.send_acknowledgment(cast.shared))
}

test "a question leaves no trace among those that do reach a client" with scenarios {
  set_time_limit(5m)
  expect_kept_secret(cast => cast.acme.ask(cast.hidden, "Why?"))
}

test "nobody else can tell which client asked a question" with scenarios {
  set_time_limit(5m)
  two_worlds.run(with_server, worlds => {
    cast = set_up()
    _ = worlds.secretly_either(
      owner: cast.acme.admin,
      outsiders: [cast.bolt.admin, anonymous()],
      () => cast.acme.ask(cast.shared, "Why?"),
      () => cast.cask.ask(cast.shared, "Why?"),
    )
    cast.carry_on(edit worlds)
  })
}

fn Cast.ask_with_upgrade(self, upgrade: Str) -> Reply {
  @acme.change_upgrade(upgrade)
  @acme.ask(@shared, "Why?")
}

test "nobody else can tell which upgrade a question was asked about" with scenarios {
  set_time_limit(5m)
  two_worlds.run(with_server, worlds => {
    cast = set_up()
    _ = worlds.secretly_either(
      owner: cast.acme.admin,
      outsiders: [cast.bolt.admin, anonymous()],
      () => cast.ask_with_upgrade(`{"installed":"1.0","target":"2.1"}`),  // as Bolt's is
      () => cast.ask_with_upgrade(`{"installed":"1.1","target":"2.0"}`),
    )
    cast.carry_on(edit worlds)
  })
}
