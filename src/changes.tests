import server/scenarios
import ./scenes {
  add_release, copied, post_change, record, reversed, set_up_catalog, shipped, with_server,
}

test "an engineer posts a change and corrects it" with scenarios {
  with_server(() => {
    eve = set_up_catalog()
    id = post_change(eve, "Roundng", action: "Recalculate")
    expect eve.patch("/changes/{id}", `{"title":"Rounding"}`).status() == 200

    shown = eve.get("/changes/{id}")
    expect shown.text_at("title") == "Rounding" and shown.text_at("action") == "Recalculate"
    expect eve.patch("/changes/{id}", `{"action":null}`).json_at("action") == "null"
    expect eve.get("/changes").text_at("items.0.id") == id
    expect eve.patch("/changes/missing", `{"title":"Rounding"}`).status() == 404
  })
}

test "a post has to name its modules, and only known ones" with scenarios {
  with_server(() => {
    eve = set_up_catalog()
    expect eve.post("/changes", `{"title":"Tax","kind":"fix"}`).status() == 400
    expect eve.post("/changes", `{"title":"Tax","kind":"fix","modules":["payrol"]}`).status() == 400

    id = post_change(eve, "Tax")
    expect eve.patch("/changes/{id}", `{"modules":["payrol"]}`).text_at("field") == "modules"
  })
}

fn with_history(records: Str) -> Text {
  `{"title":"Tax","kind":"fix","modules":[],"history":[` + records + "]}"
}

test "a change can be posted with its history, in any order" with scenarios {
  with_server(() => {
    eve = set_up_catalog()
    (reversal, arrival) = (
      `{"release":"2.1","event":"reversed","action":"Reindex"}`,
      `{"release":"2.0","event":"shipped"}`,
    )
    posted = eve.post("/changes", with_history("{reversal},{arrival}"))
    expect posted.status() == 201 and posted.json_at("history.0") == reversal

    expect eve.post("/changes", with_history("{arrival},{arrival}")).status() == 400
    expect eve.post("/changes", with_history(reversal)).status() == 409
    expect eve.get("/changes").int_at("items.size") == 1
  })
}

test "a record can be replaced or removed, and keeps its release in use" with scenarios {
  with_server(() => {
    eve = set_up_catalog()
    id = post_change(eve, "Tax")
    record(eve, id, "1.2", shipped)
    record(eve, id, "1.2", copied)
    expect eve.get("/changes/{id}").json_at("history")
      == `[{"release":"1.2","event":"copied","action":null}]`
    expect eve.put("/changes/{id}/history/9.0", shipped).status() == 400

    expect eve.delete("/releases/1.2").status() == 409
    expect eve.delete("/changes/{id}/history/1.2").status() == 200
    expect eve.delete("/changes/{id}/history/1.2").status() == 404
    expect eve.delete("/releases/1.2").status() == 204
  })
}

test "a reversal has to reverse something, and say what it leaves" with scenarios {
  with_server(() => {
    eve = set_up_catalog()
    id = post_change(eve, "Tax")
    record(eve, id, "2.0", shipped)
    expect eve.put("/changes/{id}/history/1.1", reversed()).status() == 409
    expect eve.put("/changes/{id}/history/2.1", `{"event":"reversed"}`).text_at("field") == "action"
    expect eve.put("/changes/{id}/history/1.1", `{"event":"copied","action":"Go"}`).status() == 400

    record(eve, id, "2.1", reversed())
    expect eve.put("/changes/{id}/history/2.2", reversed()).status() == 409
    expect eve.delete("/changes/{id}/history/2.0").status() == 409
  })
}

test "a post within every limit is accepted when its JSON is escaped" with scenarios {
  set_time_limit(120s)
  with_server(() => {
    eve = set_up_catalog()
    action = `\u003c`.repeat(2_000)  // Some encoders write every < like this.
    var records = `{"release":"1.0","event":"shipped"}`
    for number in 1..max_records {
      expect add_release(eve, "r{number}", "b{number}", follows: "1.0") == 201
      records.add(",\{\"release\":\"r{number}\",\"event\":\"reversed\",\"action\":\"{action}\"}")
    }

    expect eve.post("/changes", with_history(records)).status() == 201
  })
}
