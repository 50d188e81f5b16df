// An administrator compares targets before choosing one.
//
//     1.0 - 1.1 - 1.2
//              \
//               2.0 - 2.1 - 2.2 - 2.3
import json { Json }
import tasks
import server/scenarios { anonymous }
import ./scenes {
  Account, Cast, add_client, add_release, copied, id_of, items_of, record, reversed, set_up_modules,
  shipped, with_server,
}

const releases: [Str] = ["1.0", "1.1", "1.2", "2.0", "2.1", "2.2", "2.3"]

// Acme is going from 1.2 to 2.1, and has acknowledged B, C and D.
fn set_up() -> Cast {
  owner = set_up_modules()
  expect owner.post("/releases", `{"name":"1.0","branch":"1.x"}`).status() == 201
  for at in 1..releases.size {
    follows = if releases[at] == "2.0" { "1.1" } else { releases[at - 1] }
    expect add_release(owner, releases[at], "{releases[at][..2]}x", follows) == 201
  }

  var cast = Cast { owner, acme: add_client(owner, "acme", "1.2", "2.1") }
  cast.post("A", [("1.2", copied), ("2.2", shipped)])
  cast.post("B", [("2.0", shipped)], action: "Migrate")
  cast.post("C", [("2.1", shipped), ("2.2", reversed("Off")), ("2.3", shipped)], action: "On")
  cast.post("D", [("1.0", shipped), ("2.1", reversed("Restore"))])
  cast.post("E", [("1.0", shipped), ("1.1", reversed()), ("1.2", copied), ("2.3", shipped)])
  cast.post("F", [("1.2", shipped)], module: "stock")
  for title in ["B", "C", "D"] { cast.acme.acknowledge(cast.ids[title]) }
  cast
}

data Receipt is Json { by: Text }
data Entry is Json { title: Text, status: Text, acknowledged: Receipt? }

fn headlines(client: Account, query: Str = "") -> List<Text> {
  items_of<Entry>(client.get("/notes{query}")).map(entry => {
    "{entry.title} {entry.status}{if entry.acknowledged is none { "" } else { " acknowledged" }}"
  })
}

data Row is Json {
  release: Text,
  branch: Text,
  new: Int,
  lost: Int,
  action_only: Int,
  missing: Int,
  actions: Int,
  unacknowledged: Int,
  dropped: Int,
}

// Reads the whole list of targets, and returns each row as its fields in order.
fn rows_of(client: Account, filters: Str = "", limit: Int = 100) -> List<Text> {
  client.read_all<Row>("/targets?{filters}", limit).map(row => {
    Row { release, branch, new, lost, action_only, missing, actions, unacknowledged, dropped } = row
    "{release} {branch} {new} {lost} {action_only} {missing} {actions} {unacknowledged} {dropped}"
  })
}

const every_row: List<Text> = [
  "1.0 1.x 0 1 0 1 0 0 3",
  "1.1 1.x 0 2 0 2 0 0 3",
  "1.2 1.x 0 0 0 0 0 0 3",
  "2.0 2.x 1 2 0 2 1 0 2",
  "2.1 2.x 2 3 0 2 3 0 0",
  "2.2 2.x 1 2 1 1 3 1 1",
  "2.3 2.x 2 1 0 0 4 1 1",
]

test "the list of targets counts each release's preview" with scenarios {
  with_server(() => {
    Cast { acme, .. } = set_up()
    expect rows_of(acme) == every_row and rows_of(acme, limit: 2) == every_row
    page = acme.get("/targets?limit=2")
    expect page.text_at("installed") == "1.2" and page.text_at("target") == "2.1"
    expect page.json_at("items.0")
      == `{"release":"1.0","branch":"1.x","new":0,"lost":1,"action_only":0,"missing":1,`
        + `"actions":0,"unacknowledged":0,"dropped":3}`
  })
}

test "filters keep some of the targets, and change no count" with scenarios {
  with_server(() => {
    var cast = set_up()
    cast.post("Unshipped", [])
    ids = cast.ids
    for (filters, kept) in [
      ("nothing_missing=true", "1.2 2.3"),
      ("nothing_missing=false&branch=&has=", releases.join(" ")),
      ("branch=1.x", "1.0 1.1 1.2"),
      ("has={ids["A"]}", "1.2 2.2 2.3"),
      ("has={ids["C"]}&branch=2.x", "2.1 2.3"),
      ("has={ids["E"]}", "1.0 1.2 2.3"),
      ("has={ids["F"]}", "1.2"),
      ("has={ids["A"]}&branch=2.x&nothing_missing=true", "2.3"),
      ("has={ids["Unshipped"]}", ""),
    ] {
      rows = every_row.filter(row => kept.contains(row.cut(' ').0))
      expect rows_of(cast.acme, filters) == rows and rows_of(cast.acme, filters, limit: 1) == rows
    }

    expect cast.acme.get("/targets?has={ids["F"]}&branch=2.x").body
      == `{"installed":"1.2","target":"2.1","items":[],"next":null}`
  })
}

test "targets are in the order of the list of releases" with scenarios {
  with_server(() => {
    Cast { owner, acme, .. } = set_up()
    for (name, branch, follows) in [
      ("z", "0.x", "2.2"),
      ("a", "0.x", "z"),
      ("1.10", "1.x", "1.2"),
    ] {
      expect add_release(owner, name, branch, follows) == 201
    }

    (catalog, rows) = (owner.get("/releases"), rows_of(acme, limit: 3))
    expect rows.size == catalog.int_at("items.size")
    for at, row in rows { expect row.cut(' ').0 == catalog.text_at("items.{at}.name") }
  })
}

test "a preview has the notes for another target" with scenarios {
  with_server(() => {
    Cast { acme, ids, .. } = set_up()
    preview = acme.get("/notes?target=2.3")
    expect preview.text_at("installed") == "1.2" and preview.text_at("target") == "2.3"
    expect headlines(acme, "?target=2.3") == ["B new acknowledged", "C new", "D lost acknowledged"]
    expect preview.text_at("items.0.acknowledged.by") == id_of(acme.admin)
    expect preview.text_at("items.1.release") == "2.3"
    expect preview.json_at("items.1.actions")
      == `[{"release":"2.2","text":"Off"},{"release":"2.3","text":"On"}]`

    expect headlines(acme, "?target=2.3&unacknowledged=true") == ["C new"]
    expect acme.get("/notes/{ids["A"]}?target=2.3").status() == 404
    expect acme.get("/notes?target=2.1").body == acme.get("/notes").body
    expect acme.get("/notes?target=").body == acme.get("/notes").body
  })
}

test "every way to read a preview gives what choosing that target then gives" with scenarios {
  with_server(() => {
    Cast { acme, ids, .. } = set_up()
    target = each(releases)
    second_page = "from={acme.get("/notes?limit=1").text_at("next")}&limit=2&"
    queries = ["", "limit=1&", second_page, "status=lost&", "unacknowledged=true&"]
    paths = queries.map(query => "/notes?{query}") + ids.map((_, id) => "/notes/{id}?")
    previews = paths.map(path => acme.get("{path}target={target}"))

    acme.set_target(target)
    for at, path in paths {
      reply = acme.get(path)
      expect reply.status() == previews[at].status() and reply.body == previews[at].body
    }
  })
}

test "looking at targets changes nothing, and choosing one does" with scenarios {
  with_server(() => {
    Cast { acme, ids, .. } = set_up()
    before = acme.get("/notes").body
    for target in releases { expect acme.get("/notes?target={target}").status() == 200 }

    expect rows_of(acme) == every_row
    expect acme.get().text_at("target") == "2.1" and acme.get("/notes").body == before
    expect ["B", "C", "D"].all(title => acme.is_acknowledged(ids[title]))

    preview = acme.get("/notes?target=2.3").body
    acme.set_target("2.3")
    expect acme.get("/notes").body == preview
    expect headlines(acme, "?target=2.1")
      == ["A lost", "B new acknowledged", "C new", "D lost acknowledged", "E lost"]
    expect rows_of(acme).has("2.1 2.x 2 3 0 2 3 1 0")
  })
}

test "a preview doesn't bring back an acknowledgment that an edit voided" with scenarios {
  with_server(() => {
    Cast { owner, acme, ids } = set_up()
    b = ids["B"]
    seen = acme.version(b)
    record(owner, b, "2.1", reversed("Undo"))

    preview = acme.get("/notes/{b}?target=2.0")
    expect preview.text_at("version") == seen and preview.json_at("acknowledged") == "null"
    expect headlines(acme, "?target=2.0&unacknowledged=true") == ["B new"]
    expect rows_of(acme).has("2.0 2.x 1 2 0 2 1 1 2")
  })
}

test "a preview doesn't make a client face a change" with scenarios {
  with_server(() => {
    var cast = set_up()
    c = "/notes/{cast.ids["C"]}"
    seen = json.object().put("version", cast.acme.get("{c}?target=2.3").text_at("version")).finish()
    expect cast.acme.admin.put("{cast.acme.path}{c}/acknowledgment?target=2.3", seen).status()
      == 409

    cast.post("G", [("2.3", shipped)])
    g = "/notes/{cast.ids["G"]}"
    expect add_client(cast.owner, "bolt", "2.0", "2.3").ask(cast.ids["G"], "Why?").status() == 201
    expect headlines(cast.acme, "?target=2.3").has("G new")
      and cast.acme.get("{g}?target=2.3").status() == 200
    expect cast.acme.get("/questions").int_at("items.size") == 0
    expect cast.acme.get("{g}/questions").status() == 404
    for path in ["/questions", "{g}/questions"] {
      expect cast.acme.get("{path}?target=2.3").text_at("error") == "unknown_name"
    }

    for query in ["", "?target=2.3"] {
      asked = cast.acme.admin.post("{cast.acme.path}{g}/questions{query}", `{"text":"Why?"}`)
      expect asked.status() == 404
    }
  })
}

test "a look that races with a new target sees all of that change or none of it" with scenarios {
  with_server(() => {
    Cast { acme, .. } = set_up()
    path = each("/targets", "/notes?target=2.1")
    before = acme.get(path).body
    (during, _) = simulate(only: [], () => {
      tasks.all(() => acme.get(path).body, () => acme.set_target("2.3"))
    })

    after = acme.get(path).body
    expect after != before and (during == before or during == after)
  })
}

test "only those who may read the notes are told that a name is unknown" with scenarios {
  with_server(() => {
    Cast { owner, acme, ids } = set_up()
    bolt = add_client(owner, "bolt", "2.0", "2.3").admin
    refusal = bolt.get("{acme.path}/notes").body
    for (path, field) in [
      ("/notes", "target"),
      ("/notes/{ids["B"]}", "target"),
      ("/notes/nothing", "target"),
      ("/targets", "branch"),
      ("/targets", "has"),
    ] {
      for unknown in ["9.9", "9.x", "1", "Not%20a%00name", "9".repeat(20_000)] {
        url = "{acme.path}{path}?{field}={unknown}"
        for reply in [acme.admin.get(url), owner.get(url)] {
          expect reply.status() == 400 and reply.text_at("message").contains(field)
        }

        expect bolt.get(url).status() == 404 and bolt.get(url).body == refusal
      }
    }
  })
}

test "engineers see a client's choices as it does, and other clients don't" with scenarios {
  with_server(() => {
    Cast { owner, acme, ids } = set_up()
    bolt = add_client(owner, "bolt", "2.0", "2.3").admin
    for path in ["/notes?target=2.3", "/notes/{ids["B"]}?target=2.3", "/targets"] {
      url = "{acme.path}{path}"
      expect owner.get(url).status() == 200 and owner.get(url).body == acme.get(path).body
      expect bolt.get(url).status() == 404 and anonymous().get(url).status() == 401
    }
  })
}
