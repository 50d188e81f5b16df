// A question names the upgrade that it was asked about.
import json { Json }
import tasks
import server/scenarios { Reply, TestClient, kill, start }
import ./scenes {
  Account, add_administrator, add_client, copied, post_change, record, set_up_catalog, shipped,
  sign_up, with_server,
}

// `a` and `b` are changes' ids.
data Cast { eve: TestClient, acme: Account, a: Text, b: Text }

// Acme is going from 1.1 to 2.0, which loses A and gains B.
fn set_up() -> Cast {
  eve = set_up_catalog()
  (a, b) = (post_change(eve, "A"), post_change(eve, "B"))
  record(eve, a, "1.1", copied)
  record(eve, a, "2.1", shipped)
  record(eve, b, "2.0", shipped)
  Cast { eve, acme: add_client(eve, "acme", "1.1", "2.0"), a, b }
}

fn Cast.get(self, path: Str) -> Reply { @acme.get(path) }

data Upgrade is Json { installed: Text, target: Text }
data Question is Json { text: Text, upgrade: Upgrade?? }
data Page is Json { items: List<Question>, next: Text? }

fn Question.headline(self) -> Text {
  match @upgrade {
    some(some(upgrade)) => "{@text} {upgrade.installed} to {upgrade.target}"
    some(none) => "{@text} null"
    none => panic("a question has no `upgrade` field")
  }
}

fn headline(reply: Reply) -> Text { json.decode<Question>(reply.body).headline() }

fn headlines(reply: Reply) -> List<Text> {
  expect reply.status() == 200
  json.decode<Page>(reply.body).items.map(question => question.headline())
}

test "a question names its upgrade wherever its client or an engineer sees it" with scenarios {
  with_server(() => {
    cast = set_up()
    reply = cast.acme.ask(cast.a, "Q1")
    expect reply.status() == 201
    expect reply.json_at("upgrade") == `{"installed":"1.1","target":"2.0"}`
    expect headlines(cast.get("/questions")) == ["Q1 1.1 to 2.0"]
    expect headlines(cast.get("/notes/{cast.a}/questions")) == ["Q1 1.1 to 2.0"]
    expect headlines(cast.eve.get("/questions")) == ["Q1 1.1 to 2.0"]

    colleague = sign_up("colleague")
    add_administrator(cast.eve, colleague, cast.acme.path)
    expect headlines(colleague.get("{cast.acme.path}/questions")) == ["Q1 1.1 to 2.0"]
  })
}

// Acme asks Q1 about A, moves its target to 2.1, and asks Q2 about B. Then Q1 is answered.
fn set_up_two_questions() -> Cast {
  cast = set_up()
  first = cast.acme.ask(cast.a, "Q1").text_at("id")
  cast.acme.set_target("2.1")
  path = "{cast.acme.path}/notes/{cast.b}/questions?target=2.2"
  expect headline(cast.acme.admin.post(path, `{"text":"Q2"}`)) == "Q2 1.1 to 2.1"
  expect headline(cast.eve.put("/questions/{first}/answer", `{"text":"Yes"}`)) == "Q1 1.1 to 2.0"
  cast
}

test "its upgrade outlasts a new target, an answer and a restart" with scenarios {
  with_server(() => {
    cast = set_up_two_questions()
    kill()
    start([])
    expect headlines(cast.get("/questions")) == ["Q2 1.1 to 2.1", "Q1 1.1 to 2.0"]
  })
}

fn is_empty_list(reply: Reply) -> Bool {
  reply.status() == 200 and reply.body == `{"items":[],"next":null}`
}

test "upgrade_to keeps the questions about exactly that target" with scenarios {
  with_server(() => {
    cast = set_up_two_questions()
    for (reader, path) in [
      (cast.acme.admin, "{cast.acme.path}/questions"),
      (cast.eve, "/questions"),
    ] {
      expect headlines(reader.get("{path}?upgrade_to=2.0")) == ["Q1 1.1 to 2.0"]
      expect headlines(reader.get("{path}?upgrade_to=2.1")) == ["Q2 1.1 to 2.1"]
      expect headlines(reader.get("{path}?upgrade_to=")).sorted()
        == ["Q1 1.1 to 2.0", "Q2 1.1 to 2.1"]
      for name in ["1.1", "2", "9.9", "2.0%20", "%20", "Not%20a%00name", "9".repeat(20_000)] {
        expect is_empty_list(reader.get("{path}?upgrade_to={name}"))
      }
    }

    expect is_empty_list(cast.get("/notes/{cast.b}/questions?upgrade_to=2.0"))
    expect headlines(cast.get("/notes/{cast.b}/questions?upgrade_to=2.1")) == ["Q2 1.1 to 2.1"]
    expect is_empty_list(cast.eve.get("/questions?upgrade_to=2.0&unanswered=true"))
    expect headlines(cast.eve.get("/questions?upgrade_to=2.1&unanswered=true")) == ["Q2 1.1 to 2.1"]
  })
}

// Acme goes on to install 1.0, and asks Q3 about B.
fn set_up_three_questions() -> Cast {
  cast = set_up_two_questions()
  cast.acme.change_upgrade(`{"installed":"1.0"}`)
  expect headline(cast.acme.ask(cast.b, "Q3")) == "Q3 1.0 to 2.1"
  cast
}

test "its upgrade outlasts a new installed release" with scenarios {
  with_server(() => {
    cast = set_up_three_questions()
    expect headlines(cast.get("/questions")) == ["Q3 1.0 to 2.1", "Q2 1.1 to 2.1", "Q1 1.1 to 2.0"]
  })
}

fn pages_of_one(reader: TestClient, path: Str) -> List<List<Text>> {
  var pages = List<List<Text>>(), from = ""
  loop {
    reply = reader.get("{path}&limit=1&from={from}")
    pages.push(headlines(reply))
    from = json.decode<Page>(reply.body).next else return pages
  }
}

test "a filtered list keeps its order and paging" with scenarios {
  with_server(() => {
    cast = set_up_three_questions()
    path = "/questions?upgrade_to=2.1"
    expect pages_of_one(cast.acme.admin, "{cast.acme.path}{path}")
      == [["Q3 1.0 to 2.1"], ["Q2 1.1 to 2.1"]]
    expect pages_of_one(cast.eve, path) == [["Q2 1.1 to 2.1"], ["Q3 1.0 to 2.1"]]
  })
}

test "a question goes on naming a release that's removed" with scenarios {
  with_server(() => {
    cast = set_up_three_questions()
    cast.acme.set_target("2.2")
    expect cast.acme.ask(cast.b, "Q4").status() == 201
    cast.acme.set_target("2.1")
    expect cast.eve.delete("/releases/2.2").status() == 204
    expect headlines(cast.get("/questions")).first() == "Q4 1.0 to 2.2"
    expect headlines(cast.get("/questions?upgrade_to=2.2")) == ["Q4 1.0 to 2.2"]
    expect headlines(cast.eve.get("/questions?upgrade_to=2.2")) == ["Q4 1.0 to 2.2"]
  })
}

test "neither a question nor an answer can send an upgrade" with scenarios {
  with_server(() => {
    cast = set_up()
    id = cast.acme.ask(cast.a, "Q1").text_at("id")
    body = `{"text":"Why?","upgrade":{"installed":"1.0","target":"2.2"}}`
    expect cast.acme.admin.post("{cast.acme.path}/notes/{cast.a}/questions", body).status() == 400
    expect cast.eve.put("/questions/{id}/answer", body).status() == 400
    expect headlines(cast.eve.get("/questions")) == ["Q1 1.1 to 2.0"]
  })
}

test "another client is shown the question without its upgrade" with scenarios {
  with_server(() => {
    cast = set_up()
    bolt = add_client(cast.eve, "bolt", "1.0", "2.0")
    expect cast.acme.ask(cast.b, "Q1").status() == 201 and bolt.ask(cast.b, "Q2").status() == 201
    for reader in [bolt.admin, cast.eve] {
      for path in ["{bolt.path}/questions", "{bolt.path}/notes/{cast.b}/questions"] {
        expect headlines(reader.get(path)) == ["Q2 1.0 to 2.0", "Q1 null"]
        expect pages_of_one(reader, "{path}?upgrade_to=2.0") == [["Q2 1.0 to 2.0"]]
      }
    }
  })
}

test "a question that races with a new target names the upgrade that let it be asked"
    with scenarios {
  with_server(() => {
    cast = set_up()
    (asked, _) = simulate(only: [], () => {
      tasks.all(() => cast.acme.ask(cast.a, "Q1"), () => cast.acme.set_target("2.1"))
    })

    // From 1.1 to 2.1, there's no entry for A to ask about.
    saved = headlines(cast.get("/questions"))
    if asked.status() == 201 {
      expect saved == ["Q1 1.1 to 2.0"]
    } else {
      expect asked.status() == 404 and saved == []
    }
  })
}
