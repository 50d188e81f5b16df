// Previews, and the rules that they share with the list of targets. targets.tests has the set-up.
import json { Json }
import tasks
import server/scenarios { anonymous }
import ./scenes {
  Account, Cast, add_client, id_of, items_of, record, reversed, shipped, with_server,
}
import ./targets { every_row, release_names, rows_of, set_up }

data ShownReceipt is Json { by: Text }
data ShownEntry is Json { title: Text, status: Text, acknowledged: ShownReceipt? }

fn headlines(client: Account, query: Str = "") -> List<Text> {
  items_of<ShownEntry>(client.get("/notes{query}")).map(entry => {
    "{entry.title} {entry.status}{if entry.acknowledged is none { "" } else { " acknowledged" }}"
  })
}

test "a preview has the notes for another target" with scenarios {
  with_server(() => {
    Cast { acme, ids, .. } = set_up()
    preview = acme.get("/notes?target=2.3")
    expect preview.text_at("installed") == "1.2" and preview.text_at("target") == "2.3"
    expect headlines(acme, "?target=2.3") == ["B new acknowledged", "C new", "D lost acknowledged"]
    expect preview.text_at("items.0.acknowledged.by") == id_of(acme.admin)
    expect preview.text_at("items.1.release") == "2.3"
    expect preview.json_at("items.1.actions")
      == `[{"release":"2.2","text":"Off"},{"release":"2.3","text":"On"}]`

    expect headlines(acme, "?target=2.3&unacknowledged=true") == ["C new"]
    expect acme.get("/notes/{ids["A"]}?target=2.3").status() == 404
    expect acme.get("/notes?target=2.1").body == acme.get("/notes").body
    expect acme.get("/notes?target=").body == acme.get("/notes").body
  })
}

test "every way to read a preview gives what choosing that target then gives" with scenarios {
  with_server(() => {
    Cast { acme, ids, .. } = set_up()
    target = each(release_names)
    second_page = "from={acme.get("/notes?limit=1").text_at("next")}&limit=2&"
    queries = ["", "limit=1&", second_page, "status=lost&", "unacknowledged=true&"]
    paths = queries.map(query => "/notes?{query}") + ids.map((_, id) => "/notes/{id}?")
    previews = paths.map(path => acme.get("{path}target={target}"))

    acme.set_target(target)
    for at, path in paths {
      reply = acme.get(path)
      expect reply.status() == previews[at].status() and reply.body == previews[at].body
    }
  })
}

test "looking at targets changes nothing, and choosing one does" with scenarios {
  with_server(() => {
    Cast { acme, ids, .. } = set_up()
    before = acme.get("/notes").body
    for target in release_names { expect acme.get("/notes?target={target}").status() == 200 }

    expect rows_of(acme) == every_row
    expect acme.get().text_at("target") == "2.1" and acme.get("/notes").body == before
    expect ["B", "C", "D"].all(title => acme.is_acknowledged(ids[title]))

    preview = acme.get("/notes?target=2.3").body
    acme.set_target("2.3")
    expect acme.get("/notes").body == preview
    expect headlines(acme, "?target=2.1")
      == ["A lost", "B new acknowledged", "C new", "D lost acknowledged", "E lost"]
    expect rows_of(acme).has("2.1 2.x 2 3 0 2 3 1 0")
  })
}

test "a preview doesn't bring back an acknowledgment that an edit voided" with scenarios {
  with_server(() => {
    Cast { owner, acme, ids } = set_up()
    b = ids["B"]
    seen = acme.version(b)
    record(owner, b, "2.1", reversed("Undo"))

    preview = acme.get("/notes/{b}?target=2.0")
    expect preview.text_at("version") == seen and preview.json_at("acknowledged") == "null"
    expect headlines(acme, "?target=2.0&unacknowledged=true") == ["B new"]
    expect rows_of(acme).has("2.0 2.x 1 2 0 2 1 1 2")
  })
}

test "a preview doesn't make a client face a change" with scenarios {
  with_server(() => {
    var cast = set_up()
    c = "/notes/{cast.ids["C"]}"
    seen = json.object().put("version", cast.acme.get("{c}?target=2.3").text_at("version")).finish()
    expect cast.acme.admin.put("{cast.acme.path}{c}/acknowledgment?target=2.3", seen).status()
      == 409

    cast.post("G", [("2.3", shipped)])
    g = "/notes/{cast.ids["G"]}"
    expect add_client(cast.owner, "bolt", "2.0", "2.3").ask(cast.ids["G"], "Why?").status() == 201
    expect headlines(cast.acme, "?target=2.3").has("G new")
      and cast.acme.get("{g}?target=2.3").status() == 200
    expect cast.acme.get("/questions").int_at("items.size") == 0
    expect cast.acme.get("{g}/questions").status() == 404
    for path in ["/questions", "{g}/questions"] {
      expect cast.acme.get("{path}?target=2.3").text_at("error") == "unknown_name"
    }

    for query in ["", "?target=2.3"] {
      asked = cast.acme.admin.post("{cast.acme.path}{g}/questions{query}", `{"text":"Why?"}`)
      expect asked.status() == 404
    }
  })
}

test "a look that races with a new target sees all of that change or none of it" with scenarios {
  with_server(() => {
    Cast { acme, .. } = set_up()
    path = each("/targets", "/notes?target=2.1")
    before = acme.get(path).body
    (during, _) = simulate(only: [], () => {
      tasks.all(() => acme.get(path).body, () => acme.set_target("2.3"))
    })

    after = acme.get(path).body
    expect after != before and (during == before or during == after)
  })
}

test "only those who may read the notes are told that a name is unknown" with scenarios {
  with_server(() => {
    Cast { owner, acme, ids } = set_up()
    bolt = add_client(owner, "bolt", "2.0", "2.3").admin
    refusal = bolt.get("{acme.path}/notes").body
    for (path, field) in [
      ("/notes", "target"),
      ("/notes/{ids["B"]}", "target"),
      ("/notes/nothing", "target"),
      ("/targets", "branch"),
      ("/targets", "has"),
    ] {
      for unknown in ["9.9", "9.x", "1", "Not%20a%00name", "9".repeat(20_000)] {
        url = "{acme.path}{path}?{field}={unknown}"
        for reply in [acme.admin.get(url), owner.get(url)] {
          expect reply.status() == 400 and reply.text_at("message").contains(field)
        }

        expect bolt.get(url).status() == 404 and bolt.get(url).body == refusal
      }
    }
  })
}

test "engineers see a client's choices as it does, and other clients don't" with scenarios {
  with_server(() => {
    Cast { owner, acme, ids } = set_up()
    bolt = add_client(owner, "bolt", "2.0", "2.3").admin
    for path in ["/notes?target=2.3", "/notes/{ids["B"]}?target=2.3", "/targets"] {
      url = "{acme.path}{path}"
      expect owner.get(url).status() == 200 and owner.get(url).body == acme.get(path).body
      expect bolt.get(url).status() == 404 and anonymous().get(url).status() == 401
    }
  })
}
