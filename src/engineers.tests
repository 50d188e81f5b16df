import tasks
import server/scenarios { TestClient }
import ./scenes {
  Account, Cast, add_administrator, dismiss_engineer, id_of, log_in, make_engineer, register_client,
  set_up_acme, set_up_catalog, sign_up, with_server,
}

test "the owner appoints and dismisses engineers, and nobody else does" with scenarios {
  with_server(() => {
    (owner, eve, ann) = (log_in("owner"), sign_up("eve"), sign_up("ann"))
    expect eve.put("/engineers/{id_of(eve)}", "").status() == 403
    make_engineer(owner, eve)
    expect eve.get("/engineers").text_at("engineers.1.name") == "eve"
    expect eve.post("/modules", `{"name":"stock","title":"Stock"}`).status() == 201

    expect eve.put("/engineers/{id_of(ann)}", "").status() == 403
    expect owner.put("/engineers/nobody", "").status() == 404
    expect owner.delete("/engineers/{id_of(owner)}").status() == 403

    dismiss_engineer(owner, eve)
    expect eve.post("/modules", `{"name":"ledger","title":"Ledger"}`).status() == 403
  })
}

data Listed is Json { administrators: List<Person> }

fn administrators_of(engineer: TestClient, client_path: Str) -> List<Text> {
  listed = json.decode<Listed>(engineer.get("{client_path}/administrators").body)
  listed.administrators.map(person => person.name).sorted()
}

const no_modules = `{"modules":[]}`

test "a dismissed engineer loses every client, and what they did there stays" with scenarios {
  with_server(() => {
    Cast { owner, acme, ids } = set_up_acme()
    a = ids["A"]
    bolt = register_client(owner, "Bolt", "1.0", "2.2")
    (eve, sam) = (sign_up("eve"), sign_up("sam"))
    add_administrator(owner, eve, bolt)
    make_engineer(owner, eve)
    add_administrator(eve, eve, acme.path)
    add_administrator(eve, sam, acme.path)
    as_eve = Account { ..acme, admin: eve }
    as_eve.acknowledge(a)
    expect as_eve.ask(a, "Why?").status() == 201

    dismiss_engineer(owner, eve)
    if each(false, true) {
      scenarios.kill()
      scenarios.start([])
    }

    for path in [acme.path, bolt] {
      expect eve.patch(path, no_modules).status() == 404 and eve.get(path).status() == 404
    }

    expect eve.get("/clients").json_at("items") == "[]"
    expect administrators_of(owner, acme.path) == ["ann", "sam"]
    expect administrators_of(owner, bolt) == []
    expect acme.entry(a).text_at("acknowledged.by") == id_of(eve)
    expect acme.get("/questions").text_at("items.0.text") == "Why?"
    expect owner.get("/questions").text_at("items.0.by") == id_of(eve)
  })
}

test "they can be appointed again, and only an engineer's dismissal ends a place" with scenarios {
  with_server(() => {
    Cast { owner, acme, .. } = set_up_acme()
    bolt = register_client(owner, "Bolt", "1.0", "2.2")
    eve = sign_up("eve")
    make_engineer(owner, eve)
    add_administrator(eve, eve, acme.path)
    dismiss_engineer(owner, eve)
    make_engineer(owner, eve)
    expect eve.patch(acme.path, no_modules).status() == 403

    dismiss_engineer(owner, eve)
    add_administrator(owner, eve, bolt)
    expect eve.get("{bolt}/notes").status() == 200

    dismiss_engineer(owner, eve)
    dismiss_engineer(owner, acme.admin)
    expect owner.delete("/engineers/nobody").status() == 404
    expect administrators_of(owner, bolt) == ["eve"]
    expect administrators_of(owner, acme.path) == ["ann"]
  })
}

// The first reply was given at the role that Eve has again once she's dismissed.
test "repeating an old write doesn't show a dismissed engineer their client" with scenarios {
  with_server(() => {
    owner = set_up_catalog()
    bolt = register_client(owner, "Bolt", "1.0", "2.2")
    eve = sign_up("eve")
    add_administrator(owner, eve, bolt)
    keyed = eve.with_header("idempotency-key", "move")
    expect keyed.patch(bolt, `{"target":"2.1"}`).status() == 200

    make_engineer(owner, eve)
    dismiss_engineer(owner, eve)
    repeat = keyed.patch(bolt, `{"target":"2.1"}`)
    expect repeat.status() == 409 and repeat.text_at("error") == "already_done"
  })
}

test "an engineer can't keep a client by appointing themselves as they're dismissed"
    with scenarios {
  set_time_limit(120s)
  with_server(() => {
    Cast { owner, acme, .. } = set_up_acme()
    eve = sign_up("eve")
    make_engineer(owner, eve)
    id = id_of(eve)
    (_, dismissal) = simulate(only: [], () => {
      tasks.all(
        () => eve.put("{acme.path}/administrators/{id}", ""),
        () => owner.delete("/engineers/{id}"),
      )
    })

    expect dismissal.status() == 204 and eve.get(acme.path).status() == 404
  })
}

test "whatever fails, an engineer's role and places end together" with scenarios {
  set_time_limit(120s)
  with_server(() => {
    Cast { owner, acme, .. } = set_up_acme()
    bolt = register_client(owner, "Bolt", "1.0", "2.2")
    eve = sign_up("eve")
    make_engineer(owner, eve)
    for path in [acme.path, bolt] { add_administrator(eve, eve, path) }
    id = id_of(eve)

    reply = simulate(() => owner.delete("/engineers/{id}"))
    is_dismissed = eve.get("/engineers").status() == 403
    if reply.end is :status(204) { expect is_dismissed }
    for path in [acme.path, bolt] {
      expect administrators_of(owner, path).has("eve") == not is_dismissed
    }
  })
}
