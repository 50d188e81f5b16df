import server/scenarios
import ./scenes {
  Cast, add_client, post_change, record, set_up_catalog, set_up_feature, shipped, with_server,
}

test "an engineer's answer reaches everyone who sees the question" with scenarios {
  with_server(() => {
    eve = set_up_catalog()
    change = post_change(eve, "Rounding")
    record(eve, change, "1.1", shipped)
    (acme, bolt) = (add_client(eve, "acme", "1.0", "1.1"), add_client(eve, "bolt", "1.0", "1.2"))
    id = acme.ask(change, "Why?").text_at("id")
    expect "/clients/{eve.get("/questions?unanswered=true").text_at("items.0.client")}" == acme.path

    expect acme.admin.put("/questions/{id}/answer", `{"text":"Because"}`).status() == 403
    expect eve.put("/questions/{id}/answer", `{"text":"Because"}`).status() == 200
    expect bolt.get("/questions").text_at("items.0.answer") == "Because"
    expect eve.get("/questions?unanswered=true").int_at("items.size") == 0

    expect eve.delete("/questions/{id}").status() == 204
    expect bolt.get("/questions").int_at("items.size") == 0
  })
}

test "a new answer replaces the last" with scenarios {
  with_server(() => {
    Cast { owner, acme, ids } = set_up_feature()
    id = acme.ask(ids["A"], "Is it safe?").text_at("id")
    for answer in [`{"text":"Yes"}`, `{"text":"No"}`] {
      expect owner.put("/questions/{id}/answer", answer).status() == 200
    }

    listed = acme.get("/questions")
    expect listed.int_at("items.size") == 1 and listed.text_at("items.0.answer") == "No"
  })
}
