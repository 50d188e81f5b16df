import server/scenarios
import server/two_worlds
import ./scenes {
  Account, add_client, copied, id_of, post_change, record, set_up_catalog, shipped, with_server,
}

fn questions_reaching(client: Account) -> List<Text> {
  page = json.decode<Page<SharedQuestion>>(client.get("/questions").body)
  page.items.map(question => question.text)
}

fn post_copied_fix(engineer: scenarios.TestClient) -> Text {
  id = post_change(engineer, "Rounding")
  record(engineer, id, "2.1", shipped)
  record(engineer, id, "1.2", copied)
  id
}

test "a question reaches those who would gain or lose the change, on any branch" with scenarios {
  with_server(() => {
    eve = set_up_catalog()
    id = post_copied_fix(eve)
    acme = add_client(eve, "acme", "1.0", "2.2")
    (gains, loses) = (add_client(eve, "bolt", "1.1", "1.2"), add_client(eve, "cask", "1.2", "2.0"))
    has_it = add_client(eve, "dune", "1.2", "2.2")
    lacks_module = add_client(eve, "echo", "1.0", "2.2", modules: ["stock"])

    expect acme.ask(id, "Why?").status() == 201 and gains.ask(id, "How?").status() == 201
    for client in [acme, gains, loses] {
      expect questions_reaching(client) == ["How?", "Why?"]
      expect client.get("/notes/{id}/questions").int_at("items.size") == 2
    }

    for client in [has_it, lacks_module] {
      expect questions_reaching(client) == []
      expect client.get("/notes/{id}/questions").status() == 404
      expect client.ask(id, "What?").status() == 404
    }
  })
}

test "questions follow the target, and a client keeps its own until it withdraws them"
    with scenarios {
  with_server(() => {
    eve = set_up_catalog()
    id = post_copied_fix(eve)
    (acme, bolt) = (add_client(eve, "acme", "1.0", "2.2"), add_client(eve, "bolt", "1.0", "2.0"))
    question = acme.ask(id, "Why?").text_at("id")
    expect questions_reaching(bolt) == []
    bolt.set_target("2.1")
    expect bolt.ask(id, "How?").status() == 201
    acme.set_target("2.0")
    expect questions_reaching(bolt) == ["How?", "Why?"] and questions_reaching(acme) == ["Why?"]

    expect bolt.admin.delete("{bolt.path}/questions/{question}").status() == 404
    expect acme.admin.delete("{acme.path}/questions/{question}").status() == 204
    expect questions_reaching(bolt) == ["How?"]
  })
}

test "a shared question doesn't say who asked" with scenarios {
  with_server(() => {
    eve = set_up_catalog()
    id = post_copied_fix(eve)
    (acme, bolt) = (add_client(eve, "acme", "1.0", "2.2"), add_client(eve, "bolt", "1.0", "2.2"))
    expect acme.ask(id, "Why?").json_at("is_ours") == "true"

    seen = bolt.get("/questions")
    expect seen.json_at("items.0.is_ours") == "false"
    for secret in ["acme", acme.path.trim_prefix("/clients/"), id_of(acme.admin)] {
      expect not seen.contains(secret)
    }
  })
}

test "a client who doesn't face the change can't tell that a question was asked" with scenarios {
  set_time_limit(5m)
  two_worlds.run(with_server, worlds => {
    eve = set_up_catalog()
    id = post_copied_fix(eve)
    (acme, bolt) = (add_client(eve, "acme", "1.0", "2.2"), add_client(eve, "bolt", "1.2", "2.2"))
    _ = worlds.secretly(owner: acme.admin, outsiders: [bolt.admin], () => acme.ask(id, "Why?"))
  })
}
