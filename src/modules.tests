import server/scenarios { kill, start }
import ./scenes { log_in, sign_up, with_server }

const payroll = `{"name":"payroll","title":"Payroll"}`

test "only an engineer registers a module, and only once" with scenarios {
  with_server(() => {
    owner = log_in("owner")
    expect sign_up("ann").post("/modules", payroll).status() == 403
    expect owner.post("/modules", payroll).status() == 201
    kill()
    start([])
    expect owner.post("/modules", payroll).status() == 409
    expect owner.post("/modules", `{"name":"Pay roll","title":"Payroll"}`).status() == 400
  })
}
