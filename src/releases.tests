import server/scenarios
import ./scenes { add_release, log_in, with_server }

test "releases form a tree, and each branch is one line" with scenarios {
  with_server(() => {
    owner = log_in("owner")
    expect owner.post("/releases", `{"name":"1.9","branch":"1.x"}`).status() == 201
    expect add_release(owner, "2.0", "2.x", follows: "1.9") == 201
    expect add_release(owner, "1.10", "1.x", follows: "1.9") == 201

    expect add_release(owner, "1.10", "1.x", follows: "1.10") == 409
    expect add_release(owner, "1.11", "1.x", follows: "1.9") == 409
    expect add_release(owner, "1.11", "1.x", follows: "2.0") == 409
    expect add_release(owner, "3.0", "3.x", follows: "3.0") == 400
    expect owner.post("/releases", `{"name":"3.0","branch":"3.x"}`).status() == 400

    first = owner.get("/releases?limit=2")
    expect first.text_at("items.0.name") == "1.9" and first.text_at("items.1.name") == "1.10"
    expect owner.get("/releases?from={first.text_at("next")}").body
      == `{"items":[{"name":"2.0","branch":"2.x","follows":"1.9"}],"next":null}`
  })
}

test "a release can be removed until another follows it" with scenarios {
  with_server(() => {
    owner = log_in("owner")
    expect owner.post("/releases", `{"name":"1.0","branch":"1.x"}`).status() == 201
    expect add_release(owner, "2.0", "2.x", follows: "1.0") == 201
    expect owner.delete("/releases/1.0").status() == 409
    expect owner.delete("/releases/2.0").status() == 204
    expect owner.delete("/releases/2.0").status() == 404
  })
}
