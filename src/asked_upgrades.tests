// A question names the upgrade that it was asked about.
import json { Json }
import tasks
import server/scenarios { Reply, TestClient, kill, start }
import ./scenes {
  Cast, add_administrator, add_client, copied, items_of, read_all, set_up_catalog, shipped, sign_up,
  with_server,
}

// Acme is going from 1.1 to 2.0, which loses A and gains B.
fn set_up() -> Cast {
  owner = set_up_catalog()
  var cast = Cast { owner, acme: add_client(owner, "acme", "1.1", "2.0") }
  cast.post("A", [("1.1", copied), ("2.1", shipped)])
  cast.post("B", [("2.0", shipped)])
  cast
}

data Upgrade is Json { installed: Text, target: Text }
data Question is Json { text: Text, upgrade: Upgrade?? }

fn Question.headline(self) -> Text {
  match @upgrade {
    some(some(upgrade)) => "{@text} {upgrade.installed} to {upgrade.target}"
    some(none) => "{@text} null"
    none => panic("a question has no `upgrade` field")
  }
}

fn headline(reply: Reply) -> Text { json.decode<Question>(reply.body).headline() }

fn headlines(reply: Reply) -> List<Text> {
  items_of<Question>(reply).map(question => question.headline())
}

test "a question names its upgrade wherever its client or an engineer sees it" with scenarios {
  with_server(() => {
    Cast { owner, acme, ids } = set_up()
    reply = acme.ask(ids["A"], "Q1")
    expect reply.status() == 201
    expect reply.json_at("upgrade") == `{"installed":"1.1","target":"2.0"}`
    expect headlines(acme.get("/questions")) == ["Q1 1.1 to 2.0"]
    expect headlines(acme.get("/notes/{ids["A"]}/questions")) == ["Q1 1.1 to 2.0"]
    expect headlines(owner.get("/questions")) == ["Q1 1.1 to 2.0"]

    colleague = sign_up("colleague")
    add_administrator(owner, colleague, acme.path)
    expect headlines(colleague.get("{acme.path}/questions")) == ["Q1 1.1 to 2.0"]
  })
}

// Acme asks Q1 about A, moves its target to 2.1, and asks Q2 about B. Then Q1 is answered.
fn set_up_two_questions() -> Cast {
  cast = set_up()
  first = cast.acme.ask(cast.ids["A"], "Q1").text_at("id")
  cast.acme.set_target("2.1")
  path = "{cast.acme.path}/notes/{cast.ids["B"]}/questions?target=2.2"
  expect headline(cast.acme.admin.post(path, `{"text":"Q2"}`)) == "Q2 1.1 to 2.1"
  expect headline(cast.owner.put("/questions/{first}/answer", `{"text":"Yes"}`)) == "Q1 1.1 to 2.0"
  cast
}

test "its upgrade outlasts a new target, an answer and a restart" with scenarios {
  with_server(() => {
    Cast { acme, .. } = set_up_two_questions()
    kill()
    start([])
    expect headlines(acme.get("/questions")) == ["Q2 1.1 to 2.1", "Q1 1.1 to 2.0"]
  })
}

fn is_empty_list(reply: Reply) -> Bool {
  reply.status() == 200 and reply.body == `{"items":[],"next":null}`
}

test "upgrade_to keeps the questions about exactly that target" with scenarios {
  with_server(() => {
    Cast { owner, acme, ids } = set_up_two_questions()
    for (reader, path) in [(acme.admin, "{acme.path}/questions"), (owner, "/questions")] {
      expect headlines(reader.get("{path}?upgrade_to=2.0")) == ["Q1 1.1 to 2.0"]
      expect headlines(reader.get("{path}?upgrade_to=2.1")) == ["Q2 1.1 to 2.1"]
      expect headlines(reader.get("{path}?upgrade_to=")).sorted()
        == ["Q1 1.1 to 2.0", "Q2 1.1 to 2.1"]
      for name in ["1.1", "2", "9.9", "2.0%20", "%20", "Not%20a%00name", "9".repeat(20_000)] {
        expect is_empty_list(reader.get("{path}?upgrade_to={name}"))
      }
    }

    expect is_empty_list(acme.get("/notes/{ids["B"]}/questions?upgrade_to=2.0"))
    expect headlines(acme.get("/notes/{ids["B"]}/questions?upgrade_to=2.1")) == ["Q2 1.1 to 2.1"]
    expect is_empty_list(owner.get("/questions?upgrade_to=2.0&unanswered=true"))
    expect headlines(owner.get("/questions?upgrade_to=2.1&unanswered=true")) == ["Q2 1.1 to 2.1"]
  })
}

// Acme goes on to install 1.0, and asks Q3 about B.
fn set_up_three_questions() -> Cast {
  cast = set_up_two_questions()
  cast.acme.change_upgrade(`{"installed":"1.0"}`)
  expect headline(cast.acme.ask(cast.ids["B"], "Q3")) == "Q3 1.0 to 2.1"
  cast
}

test "its upgrade outlasts a new installed release" with scenarios {
  with_server(() => {
    Cast { acme, .. } = set_up_three_questions()
    expect headlines(acme.get("/questions")) == ["Q3 1.0 to 2.1", "Q2 1.1 to 2.1", "Q1 1.1 to 2.0"]
  })
}

fn one_by_one(reader: TestClient, path: Str) -> List<Text> {
  read_all<Question>(reader, path, limit: 1).map(question => question.headline())
}

test "a filtered list keeps its order and paging" with scenarios {
  with_server(() => {
    Cast { owner, acme, .. } = set_up_three_questions()
    path = "/questions?upgrade_to=2.1"
    expect one_by_one(acme.admin, "{acme.path}{path}") == ["Q3 1.0 to 2.1", "Q2 1.1 to 2.1"]
    expect one_by_one(owner, path) == ["Q2 1.1 to 2.1", "Q3 1.0 to 2.1"]
  })
}

test "a question goes on naming a release that's removed" with scenarios {
  with_server(() => {
    Cast { owner, acme, ids } = set_up_three_questions()
    acme.set_target("2.2")
    expect acme.ask(ids["B"], "Q4").status() == 201
    acme.set_target("2.1")
    expect owner.delete("/releases/2.2").status() == 204
    expect headlines(acme.get("/questions")).first() == "Q4 1.0 to 2.2"
    expect headlines(acme.get("/questions?upgrade_to=2.2")) == ["Q4 1.0 to 2.2"]
    expect headlines(owner.get("/questions?upgrade_to=2.2")) == ["Q4 1.0 to 2.2"]
  })
}

test "neither a question nor an answer can send an upgrade" with scenarios {
  with_server(() => {
    Cast { owner, acme, ids } = set_up()
    id = acme.ask(ids["A"], "Q1").text_at("id")
    body = `{"text":"Why?","upgrade":{"installed":"1.0","target":"2.2"}}`
    expect acme.admin.post("{acme.path}/notes/{ids["A"]}/questions", body).status() == 400
    expect owner.put("/questions/{id}/answer", body).status() == 400
    expect headlines(owner.get("/questions")) == ["Q1 1.1 to 2.0"]
  })
}

test "another client is shown the question without its upgrade" with scenarios {
  with_server(() => {
    Cast { owner, acme, ids } = set_up()
    bolt = add_client(owner, "bolt", "1.0", "2.0")
    expect acme.ask(ids["B"], "Q1").status() == 201 and bolt.ask(ids["B"], "Q2").status() == 201
    for reader in [bolt.admin, owner] {
      for path in ["{bolt.path}/questions", "{bolt.path}/notes/{ids["B"]}/questions"] {
        expect headlines(reader.get(path)) == ["Q2 1.0 to 2.0", "Q1 null"]
        expect one_by_one(reader, "{path}?upgrade_to=2.0") == ["Q2 1.0 to 2.0"]
      }
    }
  })
}

test "a question that races with a new target names the upgrade that let it be asked"
    with scenarios {
  with_server(() => {
    Cast { acme, ids, .. } = set_up()
    (asked, _) = simulate(only: [], () => {
      tasks.all(() => acme.ask(ids["A"], "Q1"), () => acme.set_target("2.1"))
    })

    // From 1.1 to 2.1, there's no entry for A to ask about.
    saved = headlines(acme.get("/questions"))
    if asked.status() == 201 {
      expect saved == ["Q1 1.1 to 2.0"]
    } else {
      expect asked.status() == 404 and saved == []
    }
  })
}
