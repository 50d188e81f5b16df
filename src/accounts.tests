import server/scenarios { anonymous, kill, start }
import ./scenes { set_up_feature, with_server }

fn try_to_join(number: Int) -> Int {
  anonymous().post("/join", "name=person{number}&password=a+long+password", :form).status()
}

test "one address can sign up 600 times at once, and then once every 6 s" with scenarios {
  set_time_limit(120s)
  with_server(() => {
    for number in 0..600 { expect try_to_join(number) == 200 }
    expect try_to_join(600) == 429

    scenarios.wait(6s)
    expect try_to_join(600) == 200 and try_to_join(601) == 429
  })
}

test "logging out ends that session for good, and no other" with scenarios {
  with_server(() => {
    acme = set_up_feature().acme
    (first, second) = (acme.admin, scenes.log_in("ann"))
    expect first.post("/logout", "").status() == 204
    if each(false, true) {
      kill()
      start([])
    }

    expect first.get(acme.path).status() == 401 and second.get(acme.path).status() == 200
  })
}
