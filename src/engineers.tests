import server/scenarios
import ./scenes { id_of, log_in, sign_up, with_server }

test "the owner appoints and dismisses engineers, and nobody else does" with scenarios {
  with_server(() => {
    (owner, eve, ann) = (log_in("owner"), sign_up("eve"), sign_up("ann"))
    expect eve.put("/engineers/{id_of(eve)}", "").status() == 403
    expect owner.put("/engineers/{id_of(eve)}", "").status() == 204
    expect eve.get("/engineers").text_at("engineers.1.name") == "eve"
    expect eve.post("/modules", `{"name":"stock","title":"Stock"}`).status() == 201

    expect eve.put("/engineers/{id_of(ann)}", "").status() == 403
    expect owner.put("/engineers/nobody", "").status() == 404
    expect owner.delete("/engineers/{id_of(owner)}").status() == 403

    expect owner.delete("/engineers/{id_of(eve)}").status() == 204
    expect eve.post("/modules", `{"name":"ledger","title":"Ledger"}`).status() == 403
  })
}

test "an owner whose account was lost is dismissed by the one who replaces them" with scenarios {
  with_server(() => {
    thief = log_in("owner")
    scenarios.start(["OWNER_NAME=heir", "OWNER_PASSWORD=heir password"])
    expect log_in("heir").delete("/engineers/{id_of(thief)}").status() == 204
    expect thief.get("/questions").status() == 403
  })
}

const owners: [Str] = ["owner", "heir", "second_heir"]

test "an owner can dismiss every earlier owner, and no later one" with scenarios {
  set_time_limit(120s)
  (caller, subject) = (each(0..3), each(0..3))
  with_server(() => {
    // Going back to the first name doesn't make its owner the latest.
    for name in ["heir", "second_heir", "owner"] {
      scenarios.start(["OWNER_NAME={name}", "OWNER_PASSWORD={name} password"])
    }

    (dismisser, dismissed) = (log_in(owners[caller]), log_in(owners[subject]))
    status = dismisser.delete("/engineers/{id_of(dismissed)}").status()
    expect (status, dismissed.get("/questions").status())
      == if subject < caller { (204, 403) } else { (403, 200) }
  })
}
