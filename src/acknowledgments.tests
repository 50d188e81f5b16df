import server/scenarios
import ./scenes { add_client, id_of, post_change, record, set_up_catalog, shipped, with_server }

test "an acknowledgment is for one client, and can be withdrawn" with scenarios {
  with_server(() => {
    eve = set_up_catalog()
    (id, plain) = (post_change(eve, "Tax", action: "Recalculate"), post_change(eve, "Plain"))
    for change in [id, plain] { record(eve, change, "1.1", shipped) }
    (acme, bolt) = (add_client(eve, "acme", "1.0", "1.1"), add_client(eve, "bolt", "1.0", "1.1"))
    expect acme.admin.get("{acme.path}/notes?unacknowledged=true").int_at("items.size") == 1

    receipt = acme.acknowledge(id, acme.version(id))
    expect receipt.text_at("by") == id_of(acme.admin)
    expect acme.is_acknowledged(id) and not bolt.is_acknowledged(id)
    expect acme.admin.get("{acme.path}/notes?unacknowledged=true").int_at("items.size") == 0
    expect acme.acknowledge(plain, acme.version(plain)).text_at("error") == "no_action"

    scenarios.wait(1m)
    expect acme.acknowledge(id, acme.version(id)).body == receipt.body

    path = "{acme.path}/notes/{id}/acknowledgment"
    expect eve.delete(path).status() == 403 and bolt.admin.delete(path).status() == 404
    expect acme.admin.delete(path).status() == 204
    expect not acme.is_acknowledged(id)
  })
}

test "an engineer's correction calls for a new acknowledgment" with scenarios {
  with_server(() => {
    eve = set_up_catalog()
    id = post_change(eve, "Tax", action: "Recalculate")
    record(eve, id, "1.1", shipped)
    acme = add_client(eve, "acme", "1.0", "1.1")
    seen = acme.version(id)
    expect acme.acknowledge(id, seen).status() == 200

    // A record on another branch doesn't change this client's entry.
    record(eve, id, "2.0", shipped)
    expect acme.is_acknowledged(id)

    expect eve.patch("/changes/{id}", `{"action":"Back up, then recalculate"}`).status() == 200
    expect not acme.is_acknowledged(id)
    expect acme.acknowledge(id, seen).text_at("error") == "changed"
    expect acme.acknowledge(id, acme.version(id)).status() == 200 and acme.is_acknowledged(id)
  })
}
