import server/scenarios { kill, start }
import ./scenes { add_client, log_in, set_up_catalog, sign_up, with_server }

const payroll = `{"name":"payroll","title":"Payroll"}`

test "only an engineer registers a module, and only once" with scenarios {
  with_server(() => {
    owner = log_in("owner")
    expect sign_up("ann").post("/modules", payroll).status() == 403
    expect owner.post("/modules", payroll).status() == 201
    kill()
    start([])
    expect owner.post("/modules", payroll).status() == 409
    expect owner.post("/modules", `{"name":"Pay roll","title":"Payroll"}`).status() == 400
  })
}

test "administrators see the catalog, and strangers don't" with scenarios {
  with_server(() => {
    acme = add_client(set_up_catalog(), "acme", "1.0", "1.1")
    expect acme.admin.get("/modules").json_at("items.0") == payroll
    expect acme.admin.get("/releases").int_at("items.size") == 6
    expect sign_up("ann").get(each("/modules", "/releases")).status() == 403
  })
}
