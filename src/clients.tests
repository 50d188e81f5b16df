import server/scenarios
import ./scenes { add_client, id_of, set_up_catalog, sign_up, with_server }

test "people see the clients that they administer, until they're dismissed" with scenarios {
  with_server(() => {
    eve = set_up_catalog()
    (acme, bolt) = (add_client(eve, "acme", "1.0", "1.1"), add_client(eve, "bolt", "1.0", "1.1"))
    expect eve.get("/clients").int_at("items.size") == 2
    expect bolt.admin.get("/clients").json_at("items") == "[{eve.get(bolt.path).body}]"

    ann = sign_up("ann")
    seat = "{acme.path}/administrators/{id_of(ann)}"
    expect ann.put(seat, "").status() == 403
    expect eve.put("{acme.path}/administrators/nobody", "").status() == 404
    expect eve.put(seat, "").status() == 204
    expect ann.get("{acme.path}/administrators").int_at("administrators.size") == 2

    expect eve.delete(seat).status() == 204
    expect ann.get(acme.path).status() == 404 and ann.get("/clients").int_at("items.size") == 0
  })
}
