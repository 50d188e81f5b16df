// These tests find each route by themselves. If one can't make a new route work, send that route a
// request in `set_up_customer`.
import server/access_test { Customer }
import server/request_search
import server/scenarios
import ./scenes {
  add_administrator, add_client, add_release, copied, dismiss_engineer, id_of, log_in,
  make_engineer, post_change, record, reversed, set_up_catalog, shipped, sign_up,
}

const staff_only: List<Text> = [
  "/engineers/*",
  "/changes/*",
  "/questions/*",
  "POST /modules",
  "POST DELETE /releases/*",
  "POST /clients",
  "PUT DELETE /clients/:client/administrators/:id",
]

// Changes belong to no one client, so they're posted here.
fn with_catalog(scene: fn()) {
  scenes.with_server(() => {
    (owner, eve) = (set_up_catalog(), sign_up("eve"))
    make_engineer(owner, eve)
    change = post_change(eve, "Rounding", action: "Recalculate")
    record(eve, change, "2.0", shipped)
    record(eve, change, "1.2", copied)
    scene()
  })
}

// The staff here aren't the owner, who could make the leaver an engineer and so rightly let them
// back in. The second access test covers the owner's two routes.
fn set_up_customer(name: Str) -> Customer {
  eve = log_in("eve")
  change = eve.get("/changes").text_at("items.0.id")
  record(eve, change, "2.2", reversed("Reindex"))
  record(eve, change, "1.2", copied)

  client = add_client(eve, name, "1.0", "2.1")
  spare = sign_up("{name}_spare")
  seat = "{client.path}/administrators/{id_of(spare)}"
  add_administrator(eve, spare, client.path)
  client.set_target("2.0")
  client.acknowledge(change)
  expect client.ask(change, "Why?").status() == 201
  expect client.get("/targets?has={change}&branch=2.x").status() == 200
  expect add_release(eve, "2.3", "2.x", follows: "2.2") == 201
  expect eve.delete("/releases/2.3").status() == 204

  (owner, insider) = (log_in("owner"), sign_up("{name}_insider"))
  role = "/engineers/{id_of(insider)}"
  make_engineer(owner, insider)
  add_administrator(insider, insider, client.path)

  Customer {
    people: [client.admin],
    staff: [eve],
    staff_only,
    leavers: [
      (spare, eve.new_request("DELETE", seat, "")),
      (insider, owner.new_request("DELETE", role, "")),
    ],
  }
}

test "each route keeps clients apart" with scenarios {
  set_time_limit(5m)
  access_test.run(with_catalog, set_up_customer, [
    :untested("/engineers/:id"),
    // The spec has questions reach other clients. The second access test doesn't exempt these.
    :shared_reply("GET /clients/:client/questions"),
    :shared_reply("GET /clients/:client/notes/:change/questions"),
  ])
}

// Each customer uses a module of its own, which has a change of its own.
const own_modules: [Str] = ["payroll", "stock"]

fn with_separate_changes(scene: fn()) {
  scenes.with_server(() => {
    (owner, eve) = (set_up_catalog(), sign_up("eve"))
    make_engineer(owner, eve)
    for name in own_modules {
      record(eve, post_change(eve, "Rounding", [name], action: "Recalculate"), "2.0", shipped)
    }

    scene()
  })
}

fn set_up_separate_customer(name: Str) -> Customer {
  (owner, eve) = (log_in("owner"), log_in("eve"))
  number = access_test.names.find(name) else panic("it's one of the test's names")
  client = add_client(eve, name, "1.0", "2.1", modules: [own_modules[number]])
  change = client.get("/notes").text_at("items.0.change")
  client.acknowledge(change)
  expect client.ask(change, "Why, asks {name}?").status() == 201

  spare = sign_up("{name}_spare")
  make_engineer(owner, spare)
  dismiss_engineer(owner, spare)
  Customer {
    people: [client.admin],
    staff: [owner, eve],
    staff_only,
    refused: [(eve, "PUT DELETE /engineers/:id")],
  }
}

test "with no change in common, clients' questions are kept apart too" with scenarios {
  set_time_limit(5m)
  access_test.run(with_separate_changes, set_up_separate_customer, [
    // A client could rightly take up the other's module, and face its change. The first access
    // test covers this route.
    :untested("PATCH /clients/:client"),
    // A change is the vendor's, and any client may ask which releases have it, whatever its
    // modules.
    :shared_input("GET /clients/:client/targets", "has"),
  ])
}

test "no sequence of requests breaks a rule" (seed: request_search.Seed) with scenarios {
  set_time_limit(5m)
  request_search.run(with_catalog, seed, set_up_customer)
}
