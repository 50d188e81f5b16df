import tasks
import server/scenarios
import ./scenes {
  Account, Cast, add_administrator, add_client, copied, id_of, post_change, record, reversed,
  set_up_catalog, set_up_feature, shipped, sign_up, with_server,
}

test "an acknowledgment is for one client, and can be withdrawn" with scenarios {
  with_server(() => {
    eve = set_up_catalog()
    (id, plain) = (post_change(eve, "Tax", action: "Recalculate"), post_change(eve, "Plain"))
    for change in [id, plain] { record(eve, change, "1.1", shipped) }
    (acme, bolt) = (add_client(eve, "acme", "1.0", "1.1"), add_client(eve, "bolt", "1.0", "1.1"))
    expect acme.get("/notes?unacknowledged=true").int_at("items.size") == 1

    receipt = acme.send_acknowledgment(id)
    expect receipt.text_at("by") == id_of(acme.admin)
    expect acme.is_acknowledged(id) and not bolt.is_acknowledged(id)
    expect acme.get("/notes?unacknowledged=true").int_at("items.size") == 0
    expect acme.send_acknowledgment(plain).text_at("error") == "no_action"

    scenarios.wait(1m)
    expect acme.send_acknowledgment(id).body == receipt.body

    path = "{acme.path}/notes/{id}/acknowledgment"
    expect eve.delete(path).status() == 403 and bolt.admin.delete(path).status() == 404
    expect acme.admin.delete(path).status() == 204
    expect not acme.is_acknowledged(id)
  })
}

test "an engineer who is made an administrator acknowledges in their own name" with scenarios {
  with_server(() => {
    eve = set_up_catalog()
    id = post_change(eve, "Tax", action: "Recalculate")
    record(eve, id, "1.1", shipped)
    acme = add_client(eve, "acme", "1.0", "1.1")
    add_administrator(eve, eve, acme.path)
    expect acme.get("/administrators").contains(id_of(eve))

    as_eve = Account { ..acme, admin: eve }
    as_eve.acknowledge(id)
    expect acme.entry(id).text_at("acknowledged.by") == id_of(eve)
  })
}

test "the first receipt outlasts a second administrator's, and reordered modules" with scenarios {
  with_server(() => {
    Cast { owner, acme, ids } = set_up_feature()
    (a, as_sam) = (ids["A"], Account { ..acme, admin: sign_up("sam") })
    add_administrator(owner, as_sam.admin, acme.path)
    first = acme.send_acknowledgment(a)
    expect first.status() == 200 and first.text_at("by") == id_of(acme.admin)

    scenarios.wait(1m)
    second = as_sam.send_acknowledgment(a)
    expect second.status() == 200 and second.body == first.body

    acme.change_upgrade(`{"modules":["stock","payroll"]}`)
    expect acme.entry(a).json_at("acknowledged") == first.body
  })
}

test "an engineer's correction calls for a new acknowledgment" with scenarios {
  with_server(() => {
    eve = set_up_catalog()
    id = post_change(eve, "Tax", action: "Recalculate")
    record(eve, id, "1.1", shipped)
    acme = add_client(eve, "acme", "1.0", "1.1")
    seen = acme.version(id)
    expect acme.send_acknowledgment(id, seen).status() == 200

    // A record on another branch doesn't change this client's entry.
    record(eve, id, "2.0", shipped)
    expect acme.is_acknowledged(id)

    expect eve.patch("/changes/{id}", `{"action":"Back up, then recalculate"}`).status() == 200
    expect not acme.is_acknowledged(id)
    expect acme.send_acknowledgment(id, seen).text_at("error") == "changed"
    acme.acknowledge(id)
    expect acme.is_acknowledged(id)
  })
}

test "changing the target keeps only the acknowledgments of identical entries" with scenarios {
  with_server(() => {
    eve = set_up_catalog()
    same = post_change(eve, "Same", action: "Recalculate")
    undone = post_change(eve, "Undone", action: "Enable the cache")
    gone = post_change(eve, "Gone", action: "Restart")
    for id in [same, undone, gone] { record(eve, id, "2.0", shipped) }
    record(eve, undone, "2.2", reversed("Drop its table"))
    record(eve, gone, "2.2", reversed())
    record(eve, same, "1.1", copied)

    (acme, bolt) = (add_client(eve, "acme", "1.0", "2.1"), add_client(eve, "bolt", "1.0", "2.1"))
    for client in [acme, bolt] {
      for id in [same, undone, gone] { client.acknowledge(id) }
    }

    acme.set_target("2.2")
    expect acme.is_acknowledged(same) and not acme.is_acknowledged(undone)
    expect acme.send_acknowledgment(gone, bolt.version(gone)).status() == 404

    acme.set_target("2.1")
    expect [same, undone, gone].map(id => acme.is_acknowledged(id)) == [true, false, false]
    expect [same, undone, gone].all(id => bolt.is_acknowledged(id))

    // The copy arrives in another release.
    acme.set_target("1.1")
    expect not acme.is_acknowledged(same)
  })
}

test "saving the same upgrade again drops no acknowledgment" with scenarios {
  with_server(() => {
    eve = set_up_catalog()
    id = post_change(eve, "Tax", action: "Recalculate")
    record(eve, id, "1.1", shipped)
    acme = add_client(eve, "acme", "1.0", "1.1")
    acme.acknowledge(id)

    // An engineer's slip takes the entry out of the notes for a while.
    expect eve.delete("/changes/{id}/history/1.1").status() == 200
    acme.set_target("1.1")
    record(eve, id, "1.1", shipped)
    expect acme.is_acknowledged(id)
  })
}

test "an acknowledgment that races with a new target doesn't outlive its entry" with scenarios {
  with_server(() => {
    eve = set_up_catalog()
    id = post_change(eve, "Cache", action: "Enable the cache")
    record(eve, id, "2.0", shipped)
    record(eve, id, "2.2", reversed("Drop its table"))
    acme = add_client(eve, "acme", "1.0", "2.1")
    seen = acme.version(id)

    (reply, _) = simulate(only: [], () => {
      tasks.all(() => acme.send_acknowledgment(id, seen), () => acme.set_target("2.2"))
    })

    expect reply.status() == 200 or reply.text_at("error") == "changed"
    expect not acme.is_acknowledged(id)
    acme.set_target("2.1")
    expect not acme.is_acknowledged(id)
  })
}

test "two changes of target that race each drop what they should" with scenarios {
  with_server(() => {
    eve = set_up_catalog()
    ids = ["2.0", "2.1", "2.2"].map(release => {
      id = post_change(eve, "Cache", action: "Enable the cache")
      record(eve, id, release, shipped)
      id
    })

    acme = add_client(eve, "acme", "1.0", "2.2")
    for id in ids { acme.acknowledge(id) }

    // Each may be compared against an upgrade that the other has since replaced.
    _ = simulate(only: [], () => {
      tasks.all(() => acme.set_target("2.1"), () => acme.set_target("2.0"))
    })

    acme.set_target("2.2")
    expect ids.map(id => acme.is_acknowledged(id)) == [true, false, false]
  })
}

test "racing changes of upgrade are both saved, with more entries than a write compares"
    with scenarios {
  set_time_limit(5m)
  with_server(() => {
    eve = set_up_catalog()
    acme = add_client(eve, "acme", "1.0", "2.2")
    for number in 0..max_compared_in_write + 2 {
      id = post_change(eve, "{number}", action: "Enable the cache")
      record(eve, id, if number == 0 { "2.2" } else { "2.0" }, shipped)
      acme.acknowledge(id)
    }

    // A write that gives way mustn't use up its request's key.
    ann = acme.admin.with_header("idempotency-key", "ann's change")
    bob = acme.admin.with_header("idempotency-key", "bob's change")
    (new_target, new_modules) = (`{"target":"2.1"}`, `{"modules":["payroll","stock"]}`)
    (first, second) = simulate(only: [], () => {
      tasks.all(() => ann.patch(acme.path, new_target), () => bob.patch(acme.path, new_modules))
    })

    expect first.status() == 200 and ann.patch(acme.path, new_target).body == first.body
    expect second.status() == 200 and bob.patch(acme.path, new_modules).body == second.body
    saved = acme.get()
    expect saved.text_at("target") == "2.1" and saved.int_at("modules.size") == 2

    acme.set_target("2.2")
    left = acme.get("/notes?unacknowledged=true")
    expect left.int_at("items.size") == 1 and left.text_at("items.0.title") == "0"
  })
}

test "whatever fails, a new target and its acknowledgments are saved together" with scenarios {
  with_server(() => {
    eve = set_up_catalog()
    id = post_change(eve, "Cache", action: "Enable the cache")
    record(eve, id, "2.1", shipped)
    acme = add_client(eve, "acme", "1.0", "2.1")
    acme.acknowledge(id)

    reply = simulate(() => acme.admin.patch(acme.path, `{"target":"2.0"}`))
    has_moved = acme.get().text_at("target") == "2.0"
    if reply.end is :status(200) { expect has_moved }
    acme.set_target("2.1")
    expect acme.is_acknowledged(id) == not has_moved
  })
}
