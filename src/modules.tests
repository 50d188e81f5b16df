import server/scenarios { TestClient, kill, start }
import ./scenes {
  add_client, log_in, read_all, set_up_catalog, set_up_feature, sign_up, with_server,
}

const payroll = `{"name":"payroll","title":"Payroll"}`

test "only an engineer registers a module, and only once" with scenarios {
  with_server(() => {
    owner = log_in("owner")
    expect sign_up("ann").post("/modules", payroll).status() == 403
    expect owner.post("/modules", payroll).status() == 201
    kill()
    start([])
    expect owner.post("/modules", payroll).status() == 409
    expect owner.post("/modules", `{"name":"Pay roll","title":"Payroll"}`).status() == 400
  })
}

test "administrators see the catalog, and strangers don't" with scenarios {
  with_server(() => {
    acme = add_client(set_up_catalog(), "acme", "1.0", "1.1")
    expect acme.admin.get("/modules").json_at("items.0") == payroll
    expect acme.admin.get("/releases").int_at("items.size") == 6
    expect sign_up("ann").get(each("/modules", "/releases")).status() == 403
  })
}

fn add_module(engineer: TestClient, number: Int) -> Int {
  module = json.object().put("name", "m{number}").put("title", "Module {number}")
  engineer.post("/modules", module.finish()).status()
}

test "the service holds 1,000 modules" with scenarios {
  set_time_limit(120s)
  with_server(() => {
    owner = set_up_feature().owner
    for number in 0..998 { expect add_module(owner, number) == 201 }
    expect add_module(owner, 998) == 507
    expect read_all<NamedModule>(owner, "/modules", limit: 100).size == 1_000
  })
}
