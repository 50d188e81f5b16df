// These tests find each route by themselves. If one can't make a new route work, send that route a
// request in `set_up_customer`.
import server/access_test { Customer }
import server/request_search
import server/scenarios
import ./scenes {
  add_client, copied, id_of, log_in, post_change, record, reversed, set_up_catalog, shipped,
  sign_up,
}

// Changes belong to no one client, so they're posted here.
fn with_catalog(scene: fn()) {
  scenes.with_server(() => {
    (owner, eve) = (set_up_catalog(), sign_up("eve"))
    expect owner.put("/engineers/{id_of(eve)}", "").status() == 204
    change = post_change(eve, "Rounding", action: "Recalculate")
    record(eve, change, "2.0", shipped)
    record(eve, change, "1.2", copied)
    scene()
  })
}

// The staff here aren't the owner, who could make the leaver an engineer and so rightly let them
// back in. engineers.tests covers the owner's two routes.
fn set_up_customer(name: Str) -> Customer {
  eve = log_in("eve")
  change = eve.get("/changes").text_at("items.0.id")
  record(eve, change, "2.2", reversed("Reindex"))

  client = add_client(eve, name, "1.0", "2.1")
  spare = sign_up("{name}_spare")
  seat = "{client.path}/administrators/{id_of(spare)}"
  expect eve.put(seat, "").status() == 204
  expect client.admin.patch(client.path, `{"target":"2.0"}`).status() == 200
  expect client.acknowledge(change, client.version(change)).status() == 200
  expect client.ask(change, "Why?").status() == 201

  Customer {
    people: [client.admin],
    staff: [eve],
    staff_only: [
      "/engineers/*",
      "/changes/*",
      "/questions/*",
      "POST /modules",
      "POST DELETE /releases/*",
      "POST /clients",
      "PUT DELETE /clients/:client/administrators/:id",
    ],
    leavers: [(spare, eve.new_request("DELETE", seat, ""))],
  }
}

test "each route keeps clients apart" with scenarios {
  set_time_limit(5m)
  access_test.run(with_catalog, set_up_customer, [
    :untested("/engineers/:id"),
    // The spec has questions reach other clients. questions.tests covers which, and what they see.
    :shared_reply("GET /clients/:client/questions"),
    :shared_reply("GET /clients/:client/notes/:change/questions"),
  ])
}

test "no sequence of requests breaks a rule" (seed: request_search.Seed) with scenarios {
  set_time_limit(5m)
  request_search.run(with_catalog, seed, set_up_customer)
}
