import server/scenarios
import ./scenes {
  Account, Cast, add_administrator, add_client, id_of, post_change, record, set_up_catalog,
  set_up_feature, shipped, sign_up, with_server,
}

test "an acknowledgment is for one client, and can be withdrawn" with scenarios {
  with_server(() => {
    eve = set_up_catalog()
    (id, plain) = (post_change(eve, "Tax", action: "Recalculate"), post_change(eve, "Plain"))
    for change in [id, plain] { record(eve, change, "1.1", shipped) }
    (acme, bolt) = (add_client(eve, "acme", "1.0", "1.1"), add_client(eve, "bolt", "1.0", "1.1"))
    expect acme.get("/notes?unacknowledged=true").int_at("items.size") == 1

    receipt = acme.send_acknowledgment(id)
    expect receipt.text_at("by") == id_of(acme.admin)
    expect acme.is_acknowledged(id) and not bolt.is_acknowledged(id)
    expect acme.get("/notes?unacknowledged=true").int_at("items.size") == 0
    expect acme.send_acknowledgment(plain).text_at("error") == "no_action"

    scenarios.wait(1m)
    expect acme.send_acknowledgment(id).body == receipt.body

    path = "{acme.path}/notes/{id}/acknowledgment"
    expect eve.delete(path).status() == 403 and bolt.admin.delete(path).status() == 404
    expect acme.admin.delete(path).status() == 204
    expect not acme.is_acknowledged(id)
  })
}

test "an engineer who is made an administrator acknowledges in their own name" with scenarios {
  with_server(() => {
    eve = set_up_catalog()
    id = post_change(eve, "Tax", action: "Recalculate")
    record(eve, id, "1.1", shipped)
    acme = add_client(eve, "acme", "1.0", "1.1")
    add_administrator(eve, eve, acme.path)
    expect acme.get("/administrators").contains(id_of(eve))

    as_eve = Account { ..acme, admin: eve }
    as_eve.acknowledge(id)
    expect acme.entry(id).text_at("acknowledged.by") == id_of(eve)
  })
}

test "the first receipt outlasts a second administrator's, and reordered modules" with scenarios {
  with_server(() => {
    Cast { owner, acme, ids } = set_up_feature()
    (a, as_sam) = (ids["A"], Account { ..acme, admin: sign_up("sam") })
    add_administrator(owner, as_sam.admin, acme.path)
    first = acme.send_acknowledgment(a)
    expect first.status() == 200 and first.text_at("by") == id_of(acme.admin)

    scenarios.wait(1m)
    second = as_sam.send_acknowledgment(a)
    expect second.status() == 200 and second.body == first.body

    acme.change_upgrade(`{"modules":["stock","payroll"]}`)
    expect acme.entry(a).json_at("acknowledged") == first.body
  })
}

test "an engineer's correction calls for a new acknowledgment" with scenarios {
  with_server(() => {
    eve = set_up_catalog()
    id = post_change(eve, "Tax", action: "Recalculate")
    record(eve, id, "1.1", shipped)
    acme = add_client(eve, "acme", "1.0", "1.1")
    seen = acme.version(id)
    expect acme.send_acknowledgment(id, seen).status() == 200

    // A record on another branch doesn't change this client's entry.
    record(eve, id, "2.0", shipped)
    expect acme.is_acknowledged(id)

    expect eve.patch("/changes/{id}", `{"action":"Back up, then recalculate"}`).status() == 200
    expect not acme.is_acknowledged(id)
    expect acme.send_acknowledgment(id, seen).text_at("error") == "changed"
    acme.acknowledge(id)
    expect acme.is_acknowledged(id)
  })
}
