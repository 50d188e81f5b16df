// What a write gets when it repeats an Idempotency-Key.
import server/scenarios { wait }
import ./scenes {
  Cast, add_administrator, dismiss_engineer, id_of, register_client, set_up_acme, with_server,
}

const move = `{"target":"2.1"}`

test "a key lasts 24 hours, and a repeat doesn't extend it" with scenarios {
  set_time_limit(120s)
  with_server(() => {
    Cast { acme, .. } = set_up_acme()
    keyed = acme.admin.with_header("idempotency-key", "move")
    first = keyed.patch(acme.path, move)
    expect first.status() == 200
    acme.set_target("2.2")

    for pause in [23h, 59m] {
      wait(pause, jumps: 10)
      expect keyed.patch(acme.path, move).body == first.body
      expect acme.get().text_at("target") == "2.2"
    }

    wait(each(2m, 61m), jumps: 10)
    expect keyed.patch(acme.path, move).status() == 200
    expect acme.get().text_at("target") == "2.1"
  })
}

test "a repeat gets 409 once its sender is dismissed from any client" with scenarios {
  with_server(() => {
    Cast { owner, acme, .. } = set_up_acme()
    bolt = register_client(owner, "Bolt", "1.0", "2.2")
    add_administrator(owner, acme.admin, bolt)
    keyed = acme.admin.with_header("idempotency-key", "move")
    first = keyed.patch(acme.path, move)
    acme.set_target("2.2")

    // Ann isn't an engineer, so this is no dismissal.
    dismiss_engineer(owner, acme.admin)
    expect keyed.patch(acme.path, move).body == first.body

    expect owner.delete("{bolt}/administrators/{id_of(acme.admin)}").status() == 204
    repeat = keyed.patch(acme.path, move)
    expect repeat.status() == 409 and repeat.text_at("error") == "already_done"
    expect acme.get().text_at("target") == "2.2"
  })
}
