import server/scenarios
import ./scenes {
  Account, Cast, add_client, copied, post_change, record, reversed, set_up_catalog, set_up_feature,
  shipped, with_server,
}

// Returns each entry's title and status.
fn headlines(client: Account, query: Str = "") -> List<Text> {
  notes = json.decode<Notes>(client.get("/notes{query}").body)
  notes.items.map(item => "{item.entry.value.title}: {item.entry.value.status.name}")
}

test "each client gets the notes for its own upgrade" with scenarios {
  with_server(() => {
    eve = set_up_catalog()
    (rounding, export) = (post_change(eve, "Rounding"), post_change(eve, "Export"))
    record(eve, rounding, "2.0", shipped)
    record(eve, rounding, "1.1", copied)
    record(eve, export, "2.2", shipped)
    record(eve, export, "1.2", copied)

    expect headlines(add_client(eve, "acme", "1.0", "2.2")) == ["Rounding: new", "Export: new"]
    expect headlines(add_client(eve, "bolt", "1.1", "2.2")) == ["Export: new"]
    expect headlines(add_client(eve, "cask", "1.2", "2.1")) == ["Export: lost"]
    expect headlines(add_client(eve, "dune", "1.2", "2.2")) == []
  })
}

test "notes cover the client's modules, and changes that concern everyone" with scenarios {
  with_server(() => {
    eve = set_up_catalog()
    hidden = post_change(eve, "Stock", modules: ["stock"])
    both = post_change(eve, "Both", modules: ["stock", "payroll"])
    for id in [hidden, both, post_change(eve, "Core", modules: [])] {
      record(eve, id, "1.1", shipped)
    }

    acme = add_client(eve, "acme", "1.0", "1.1")
    expect headlines(acme) == ["Both: new", "Core: new"]
    expect acme.get("/notes/{hidden}").status() == 404
    expect acme.get("/notes/{both}").text_at("release") == "1.1"
  })
}

test "a reversed change only shows the action that it left" with scenarios {
  with_server(() => {
    eve = set_up_catalog()
    id = post_change(eve, "Cache", action: "Enable the cache")
    record(eve, id, "2.0", shipped)
    record(eve, id, "2.1", reversed())
    acme = add_client(eve, "acme", "1.2", "2.2")
    expect headlines(acme) == []

    record(eve, id, "2.1", reversed("Drop its table"))
    expect headlines(acme) == ["Cache: action_only"]
    expect acme.get("/notes/{id}").json_at("actions")
      == `[{"release":"2.1","text":"Drop its table"}]`

    record(eve, id, "2.2", shipped)
    expect acme.get("/notes/{id}").json_at("actions")
      == `[{"release":"2.1","text":"Drop its table"},{"release":"2.2","text":"Enable the cache"}]`
  })
}

test "notes come in pages, and can be narrowed to one status" with scenarios {
  with_server(() => {
    eve = set_up_catalog()
    for (title, release) in [("A", "2.0"), ("B", "1.0"), ("C", "1.1"), ("D", "2.0")] {
      record(eve, post_change(eve, title), release, shipped)
    }

    acme = add_client(eve, "acme", "1.1", "2.0")
    next = acme.get("/notes?limit=2").text_at("next")
    expect headlines(acme, "?limit=2") == ["A: new", "C: lost"]
    expect headlines(acme, "?from={next}") == ["D: new"]
    expect headlines(acme, "?status=lost") == ["C: lost"]
  })
}

test "a lost feature is listed as a lost fix is, and counts as missing" with scenarios {
  with_server(() => {
    Cast { acme, ids, .. } = set_up_feature()
    acme.change_upgrade(`{"installed":"1.1","target":"2.0"}`)
    expect headlines(acme) == ["A: lost"]
    entry = acme.entry(ids["A"])
    expect entry.text_at("kind") == "feature"
    expect entry.json_at("release") == "null" and entry.json_at("actions") == "[]"

    targets = acme.get("/targets?nothing_missing=true")
    expect targets.int_at("items.size") == 2
    expect targets.text_at("items.0.release") == "1.1"
    expect targets.text_at("items.1.release") == "2.1"
  })
}
