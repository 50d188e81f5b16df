import server/scenarios
import ./scenes { add_client, id_of, set_up_catalog, sign_up, with_server }

test "an administrator changes their client's upgrade, and nobody else does" with scenarios {
  with_server(() => {
    eve = set_up_catalog()
    (acme, bolt) = (add_client(eve, "acme", "1.0", "1.1"), add_client(eve, "bolt", "1.0", "1.1"))
    changed = acme.admin.patch(acme.path, `{"target":"2.2"}`)
    expect changed.text_at("installed") == "1.0" and changed.text_at("target") == "2.2"

    expect acme.admin.patch(acme.path, `{"target":"9.0"}`).text_at("field") == "target"
    expect acme.admin.patch(acme.path, `{"modules":["payrol"]}`).status() == 400
    expect bolt.admin.patch(acme.path, `{"target":"2.0"}`).status() == 404
    expect eve.patch(acme.path, `{"target":"2.0"}`).status() == 403
    expect eve.get(acme.path).body == changed.body
    expect eve.delete("/releases/2.2").status() == 409
  })
}

test "people see the clients that they administer, until they're dismissed" with scenarios {
  with_server(() => {
    eve = set_up_catalog()
    (acme, bolt) = (add_client(eve, "acme", "1.0", "1.1"), add_client(eve, "bolt", "1.0", "1.1"))
    expect eve.get("/clients").int_at("items.size") == 2
    expect bolt.admin.get("/clients").json_at("items") == "[{eve.get(bolt.path).body}]"

    ann = sign_up("ann")
    seat = "{acme.path}/administrators/{id_of(ann)}"
    expect ann.put(seat, "").status() == 403
    expect eve.put("{acme.path}/administrators/nobody", "").status() == 404
    expect eve.put(seat, "").status() == 204
    expect ann.get("{acme.path}/administrators").int_at("administrators.size") == 2

    expect eve.delete(seat).status() == 204
    expect ann.get(acme.path).status() == 404 and ann.get("/clients").int_at("items.size") == 0
  })
}
