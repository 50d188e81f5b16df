// What a start does with OWNER_NAME and OWNER_PASSWORD.
import server/scenarios { anonymous, checkpoint, start }
import ./main
import ./scenes { TwoClients, id_of, log_in, set_up_two_clients, sign_up, with_server }

fn login_status(name: Str, password: Str) -> Int {
  anonymous().post("/login", "name={name}&password={password}", :form).status()
}

fn expect_refused_start(variables: Str, reason: Str) {
  if scenarios.program_is_running() { scenarios.send_sigterm() }
  process = scenarios.start_command(variables)
  expect process.wait_for_exit(10s) == 2
  expect process.stderr().contains(reason) and not process.stderr().contains("listening")
}

test "a new password for an owner is ignored, and the log says so" with scenarios {
  with_server(() => {
    since = checkpoint()
    start(["OWNER_PASSWORD=another-password"])
    expect since.was_logged("OWNER_PASSWORD was ignored") and since.was_logged("unused OWNER_NAME")
    expect not since.was_logged("no working admin") and not since.was_logged("another-password")
    expect login_status("owner", "owner+password") == 200
    expect login_status("owner", "another-password") == 401
  })
}

test "the service doesn't start with someone else's name, or a bad password" with scenarios {
  with_server(() => {
    TwoClients { acme, .. } = set_up_two_clients()
    expect_refused_start("OWNER_NAME=ann", reason: "isn't an owner")
    expect_refused_start("OWNER_NAME=heir OWNER_PASSWORD=x", reason: "8 to 4096 characters")

    start(["OWNER_NAME=heir", "OWNER_PASSWORD=heir password"])
    expect log_in("heir").get(acme.path).status() == 200
    expect acme.admin.get("/engineers").status() == 403
  })
}

test "a dismissed owner's name no longer starts the service" with scenarios {
  with_server(() => {
    first = id_of(log_in("owner"))
    start(["OWNER_NAME=heir", "OWNER_PASSWORD=heir password"])
    expect log_in("heir").delete("/engineers/{first}").status() == 204
    expect_refused_start("OWNER_NAME=owner", reason: "isn't an owner")

    start(["OWNER_NAME=heir"])
    expect log_in("heir").put("/engineers/{first}", "").status() == 204
  })
}

test "without OWNER_NAME, it starts with its data as it was" with scenarios {
  scenarios.run(main.main, () => {
    scenarios.send_sigterm()
    process = scenarios.start_command("OWNER_NAME=owner 'OWNER_PASSWORD=owner password'")
    expect process.wait_for_exit(10s) is none
    TwoClients { owner, acme, .. } = set_up_two_clients()
    process.signal(:term)
    expect process.wait_for_exit(10s) == 0

    since = checkpoint()
    start([])
    expect owner.get(acme.path).status() == 200 and acme.admin.get(acme.path).status() == 200
    expect not since.was_logged("OWNER_")
  })
}
