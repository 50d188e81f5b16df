// What a start does with OWNER_NAME and OWNER_PASSWORD, and then what owners may do to each other.
import server/scenarios { anonymous, checkpoint, start }
import ./main
import ./scenes {
  Cast, add_administrator, dismiss_engineer, id_of, log_in, make_engineer, restart_with_owner,
  set_up_acme, set_up_feature, sign_up, with_server,
}

fn login_status(name: Str, password: Str) -> Int {
  anonymous().post("/login", "name={name}&password={password}", :form).status()
}

fn expect_refused_start(variables: Str, reason: Str) {
  if scenarios.program_is_running() { scenarios.send_sigterm() }
  process = scenarios.start_command(variables)
  expect process.wait_for_exit(10s) == 2
  expect process.stderr().contains(reason) and not process.stderr().contains("listening")
}

test "a new password for an owner is ignored, and the log says so" with scenarios {
  with_server(() => {
    since = checkpoint()
    start(["OWNER_PASSWORD=another-password"])
    expect since.was_logged("OWNER_PASSWORD was ignored") and since.was_logged("unused OWNER_NAME")
    expect not since.was_logged("no working admin") and not since.was_logged("another-password")
    expect login_status("owner", "owner+password") == 200
    expect login_status("owner", "another-password") == 401
  })
}

test "the service doesn't start with someone else's name, or a bad password" with scenarios {
  with_server(() => {
    Cast { acme, .. } = set_up_acme()
    expect_refused_start("OWNER_NAME=ann", reason: "isn't an owner")
    expect_refused_start("OWNER_NAME=heir OWNER_PASSWORD=x", reason: "8 to 4096 characters")

    restart_with_owner("heir")
    expect log_in("heir").get(acme.path).status() == 200
    expect acme.admin.get("/engineers").status() == 403
  })
}

test "a dismissed owner's name no longer starts the service" with scenarios {
  with_server(() => {
    first = log_in("owner")
    restart_with_owner("heir")
    dismiss_engineer(log_in("heir"), first)
    expect_refused_start("OWNER_NAME=owner", reason: "isn't an owner")

    start(["OWNER_NAME=heir"])
    make_engineer(log_in("heir"), first)
  })
}

test "without OWNER_NAME, it starts with its data as it was" with scenarios {
  scenarios.run(main.main, () => {
    scenarios.send_sigterm()
    process = scenarios.start_command("OWNER_NAME=owner 'OWNER_PASSWORD=owner password'")
    expect process.wait_for_exit(10s) is none
    Cast { owner, acme, .. } = set_up_acme()
    process.signal(:term)
    expect process.wait_for_exit(10s) == 0

    since = checkpoint()
    start([])
    expect owner.get(acme.path).status() == 200 and acme.get().status() == 200
    expect not since.was_logged("OWNER_")
  })
}

test "an empty OWNER_NAME adds nobody" with scenarios {
  with_server(() => {
    owner = set_up_feature().owner
    start(["OWNER_NAME=", "OWNER_PASSWORD=another-password"])
    listed = owner.get("/engineers")
    expect listed.int_at("engineers.size") == 1 and listed.text_at("engineers.0.id") == id_of(owner)
  })
}

test "with no accounts and no OWNER_NAME, it serves, and says how to add an owner" with scenarios {
  scenarios.run(main.main, () => {
    expect anonymous().get("/healthz").status() == 200
    since_the_start = scenarios.Checkpoint {}
    expect since_the_start.was_logged(
      "there are no accounts. To add an admin, set OWNER_NAME and OWNER_PASSWORD"
    )
  })
}

// Each kind of account that OWNER_NAME could name, and what it is to the service.
type Holder = owner | other | unused | unusable

const names: [(Str, Holder)] = [
  ("owner", :owner),
  ("heir", :owner),
  ("HEIR", :owner),
  (" heir ", :owner),
  ("chief@example.com", :owner),
  ("dismissed", :other),
  ("demoted", :other),
  ("eve", :other),
  ("ann", :other),
  ("Ann", :other),
  ("ann@example.com", :other),
  ("newcomer", :unused),
  ("Newcomer", :unused),
  ("new@example.com", :unused),
  (" newcomer ", :unusable),
  ("a/b", :unusable),
  (" ", :unusable),
]

fn add_every_kind_of_account() {
  for name in ["dismissed", "demoted", "chief@example.com", "heir"] { restart_with_owner(name) }

  heir = log_in("heir")
  dismiss_engineer(heir, log_in("dismissed"))
  for person in [log_in("demoted"), sign_up("eve")] { make_engineer(heir, person) }

  for name in ["ann", "ann@example.com"] { _ = sign_up(name) }
}

test "it starts just when OWNER_NAME is an owner, or can be added as one" with scenarios {
  set_time_limit(5m)
  (name, holder) = names[each(0..names.size)]
  password = each("another-password", "x", "")
  with_server(() => {
    add_every_kind_of_account()
    is_added = holder is :unused and password == "another-password"
    if holder is not :owner and not is_added {
      return expect_refused_start("'OWNER_NAME={name}' OWNER_PASSWORD={password}", "OWNER_NAME: ")
    }

    since = checkpoint()
    start(["OWNER_NAME={name}", "OWNER_PASSWORD={password}"])
    account = name.trim().lower_ascii()
    working = if is_added { "{password}" } else { "{account}+password" }
    login = anonymous().post("/login", "name={account}&password={working}", :form)
    owner = scenarios.as_user("named").with_login(login)
    make_engineer(owner, log_in("ann"))
    expect since.was_logged("OWNER_PASSWORD was ignored") == not is_added
    expect not since.was_logged("no working admin")
  })
}

test "whatever fails as a new owner is added, they're one once the service has started"
    with scenarios {
  set_time_limit(120s)
  with_server(() => {
    first = log_in("owner")
    simulate(() => restart_with_owner("heir"))
    dismiss_engineer(log_in("heir"), first)
  })
}

test "an owner whose account was lost is dismissed by the one who replaces them" with scenarios {
  with_server(() => {
    thief = log_in("owner")
    restart_with_owner("heir")
    dismiss_engineer(log_in("heir"), thief)
    expect thief.get("/questions").status() == 403
  })
}

const oldest_first: [Str] = ["owner", "heir", "second_heir"]

test "an owner can dismiss every earlier owner, and no later one" with scenarios {
  set_time_limit(120s)
  (caller, subject) = (each(0..3), each(0..3))
  with_server(() => {
    // Going back to the first name doesn't make its owner the latest.
    for name in ["heir", "second_heir", "owner"] { restart_with_owner(name) }

    (dismisser, dismissed) = (log_in(oldest_first[caller]), log_in(oldest_first[subject]))
    status = dismisser.delete("/engineers/{id_of(dismissed)}").status()
    expect (status, dismissed.get("/questions").status())
      == if subject < caller { (204, 403) } else { (403, 200) }
  })
}

test "an earlier owner loses their clients too" with scenarios {
  with_server(() => {
    Cast { owner, acme, .. } = set_up_acme()
    restart_with_owner("heir")
    add_administrator(owner, owner, acme.path)
    dismiss_engineer(log_in("heir"), owner)
    expect owner.get(acme.path).status() == 404
  })
}

test "an earlier owner who is made a plain engineer keeps their clients" with scenarios {
  with_server(() => {
    Cast { owner, acme, .. } = set_up_feature()
    add_administrator(owner, owner, acme.path)
    restart_with_owner("heir")
    make_engineer(log_in("heir"), owner)
    expect owner.put("/engineers/{id_of(acme.admin)}", "").status() == 403
    expect owner.patch(acme.path, `{"target":"2.0"}`).status() == 200
  })
}
