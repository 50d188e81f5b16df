import server/scenarios
import ./scenes { post_change, set_up_catalog, with_server }

test "an engineer posts a change and corrects it" with scenarios {
  with_server(() => {
    eve = set_up_catalog()
    id = post_change(eve, "Roundng", action: "Recalculate")
    expect eve.patch("/changes/{id}", `{"title":"Rounding"}`).status() == 200

    shown = eve.get("/changes/{id}")
    expect shown.text_at("title") == "Rounding" and shown.text_at("action") == "Recalculate"
    expect eve.patch("/changes/{id}", `{"action":null}`).json_at("action") == "null"
    expect eve.get("/changes").text_at("items.0.id") == id
    expect eve.patch("/changes/missing", `{"title":"Rounding"}`).status() == 404
  })
}

test "a post has to name its modules, and only known ones" with scenarios {
  with_server(() => {
    eve = set_up_catalog()
    expect eve.post("/changes", `{"title":"Tax","kind":"fix"}`).status() == 400
    expect eve.post("/changes", `{"title":"Tax","kind":"fix","modules":["payrol"]}`).status() == 400

    id = post_change(eve, "Tax")
    expect eve.patch("/changes/{id}", `{"modules":["payrol"]}`).text_at("field") == "modules"
  })
}
