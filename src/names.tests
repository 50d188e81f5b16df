import json
import server/scenarios
import ./scenes { Cast, set_up_feature, with_server }

test "the limits on text count bytes, and not characters" with scenarios {
  with_server(() => {
    Cast { owner, acme, ids } = set_up_feature()
    for (field, letters) in [("title", 100), ("action", 1_000), ("body", 5_000)] {
      for (extra, status) in [("", 201), ("x", 400)] {
        var post = json.object().put("kind", "fix").put("modules", ["payroll"])
        if field != "title" { post = post.put("title", "Tax") }
        text = "é".repeat(letters) + extra
        expect owner.post("/changes", post.put(field, text).finish()).status() == status
      }
    }

    question = "é".repeat(2_000)
    expect acme.ask(ids["A"], question).status() == 201
    expect acme.ask(ids["A"], "{question}x").status() == 400
  })
}
