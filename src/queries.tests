import server/scenarios { Reply, anonymous }
import ./scenes { Cast, set_up_acme, sign_up, with_server }

fn expect_unknown(reply: Reply, name: Str) {
  expect reply.status() == 400
  expect reply.text_at("error") == "unknown_name" and reply.text_at("field") == name
}

test "a misspelled filter is refused" with scenarios {
  with_server(() => {
    Cast { owner, acme, ids } = set_up_acme()
    a = ids["A"]
    (ann, path) = (acme.admin, acme.path)
    expect_unknown(ann.get("{path}/targets?nothing-missing=true"), "nothing-missing")
    expect_unknown(ann.get("{path}/targets?Branch=2.x"), "Branch")
    expect_unknown(ann.get("{path}/targets?target=2.0"), "target")
    expect_unknown(ann.get("{path}/notes?unacknowleged="), "unacknowleged")
    expect_unknown(ann.get("{path}/notes/{a}?traget=2.0"), "traget")
    expect_unknown(ann.get("{path}/notes/{a}?limit=5"), "limit")
    expect_unknown(ann.get("{path}/questions?target=2.0"), "target")
    expect_unknown(ann.get("/releases?page=2"), "page")
    expect_unknown(owner.get("/questions?unanswerd=true"), "unanswerd")
  })
}

test "empty values, writes and reads that take no query are let through" with scenarios {
  with_server(() => {
    Cast { acme, ids, .. } = set_up_acme()
    a = ids["A"]
    (ann, path) = (acme.admin, acme.path)
    expect ann.get("{path}/notes?target=&from=&limit=5").status() == 200
    expect ann.get("{path}/notes?").status() == 200
    expect ann.get("/me?x=1").status() == 200 and ann.get("/healthz?x=1").status() == 200

    asked = ann.post("{path}/notes/{a}/questions?target=2.0", `{"text":"Why?"}`)
    expect asked.status() == 201 and asked.text_at("upgrade.target") == "2.2"
  })
}

test "it's refused after sign-in, and before the client is looked up" with scenarios {
  with_server(() => {
    Cast { acme, .. } = set_up_acme()
    expect anonymous().get("{acme.path}/notes?traget=2.0").status() == 401
    expect acme.admin.get("/questions?unanswerd=true").status() == 403

    stranger = sign_up("stranger")
    refusal = stranger.get("{acme.path}/notes?traget=2.0")
    expect_unknown(refusal, "traget")
    expect stranger.get("/clients/nobody/notes?traget=2.0").body == refusal.body
  })
}

// The names that README.md gives each read. One that isn't listed is held to `from` and `limit`.
table names_taken_by(route: Str) -> Str {
  "/me" or "/healthz" or "/engineers" or "/changes/:id" => ""
  "/clients/:client" or "/clients/:client/administrators" => ""
  "/clients/:client/notes"                   => "from limit target status unacknowledged"
  "/clients/:client/notes/:change"           => "target"
  "/clients/:client/targets"                 => "from limit branch has nothing_missing"
  "/clients/:client/questions"               => "from limit upgrade_to"
  "/clients/:client/notes/:change/questions" => "from limit upgrade_to"
  "/questions"                               => "from limit upgrade_to unanswered"
  else                                       => "from limit"
}

// Each name as it's sent, and as it's meant.
const spellings: [(Str, Str)] = [
  ("Limit", "Limit"),
  ("li%6dit", "limit"),
  ("limit+", "limit "),
  ("limit%5B%5D", "limit[]"),
  ("?limit", "?limit"),
  ("x;limit", "x;limit"),
  ("%zz", "%zz"),
  ("%C3%A9", "é"),
]

const every_name =
  "from limit target status unacknowledged branch has nothing_missing upgrade_to unanswered"

test "every read that takes a query refuses just the names that it doesn't take" with scenarios {
  set_time_limit(120s)
  with_server(() => {
    Cast { owner, acme, ids } = set_up_acme()
    a = ids["A"]
    var names: List<(Str, Str)> = copy spellings[..]
    for name in every_name.words() { names.push((name, name)) }

    reads = scenarios.served_routes().filter(((method, _)) => method == "GET")
    expect reads.size >= 16
    for (_, route) in reads {
      path = route.replace("/clients/:client", acme.path).replace(":change", a).replace(":id", a)
      taken = names_taken_by(route).words().list()
      for (sent, name) in names {
        for query in ["{sent}", "{sent}=", "&{sent}=1&", "{taken.first() else "x"}=&{sent}=1"] {
          reply = owner.get("{path}?{query}")
          if taken.is_empty() {
            expect reply.status() == 200
          } else if taken.has(name) {
            expect not reply.contains("unknown_name")
          } else {
            expect_unknown(reply, name)
          }
        }
      }
    }
  })
}
