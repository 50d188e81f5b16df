// What clients are asked to do about a change that was reversed, and then shipped again.
//
//     1.0 - 1.1
//        \
//         2.0 - 2.1 - 2.2 - 2.3 - 2.4 - 2.5
import json { Json }
import server/scenarios { TestClient, kill, start }
import ./scenes {
  Account, add_client, add_release, copied, post_change, record, reversed, set_up_catalog, shipped,
  with_server,
}

const on = "Turn on rounding"
const off = "Turn off rounding"

fn set_up() -> TestClient {
  eve = set_up_catalog()
  for minor in 3..=5 {
    expect add_release(eve, "2.{minor}", "2.x", follows: "2.{minor - 1}") == 201
  }

  eve
}

// Posts a fix that's shipped in 2.0, copied to 1.1, reversed in 2.1 and shipped again in 2.2.
fn post_reshipped(eve: TestClient, title: Str, action: Text? = on, leaves: Text? = off) -> Text {
  id = post_change(eve, title, action: action)
  record(eve, id, "2.0", shipped)
  record(eve, id, "1.1", copied)
  record(eve, id, "2.1", reversed(leaves))
  record(eve, id, "2.2", shipped)
  id
}

// The same, but it's then reversed in 2.3 with no action, shipped in 2.4 and copied in 2.5.
fn post_twice_reshipped(eve: TestClient, title: Str) -> Text {
  id = post_reshipped(eve, title)
  record(eve, id, "2.3", reversed())
  record(eve, id, "2.4", shipped)
  record(eve, id, "2.5", copied)
  id
}

data Action is Json { release: Text, text: Text }
data Entry is Json { status: Text, release: Text?, actions: List<Action> }

// Moves the client to this upgrade, and returns its entry's status, release and actions.
fn describe(client: Account, change: Str, installed: Str, target: Str) -> Text {
  upgrade = json.object().put("installed", installed).put("target", target).finish()
  client.change_upgrade(upgrade)
  reply = client.entry(change)
  if reply.status() == 404 { return "omitted" }
  entry = json.decode<Entry>(reply.body)
  actions = entry.actions.map(action => ", {action.text} at {action.release}")
  "{entry.status} {entry.release else "-"}{actions.join("")}"
}

test "a client who keeps a fix is told to redo the action that a reversal undid" with scenarios {
  with_server(() => {
    eve = set_up()
    (a, acme) = (post_reshipped(eve, "A"), add_client(eve, "acme", "1.1", "2.3"))
    for (installed, target) in [("1.1", "2.3"), ("2.0", "2.2")] {
      expect describe(acme, a, installed, target) == "action_only -, {off} at 2.1, {on} at 2.2"
      expect acme.get("/notes?status=new").int_at("items.size") == 0
    }
  })
}

test "other upgrades are only asked for a change's own action if they gain it" with scenarios {
  with_server(() => {
    eve = set_up()
    (a, acme) = (post_reshipped(eve, "A"), add_client(eve, "acme", "1.1", "2.3"))
    expect describe(acme, a, "1.1", "2.1") == "lost 2.1, {off} at 2.1"
    expect describe(acme, a, "2.1", "2.3") == "new 2.2, {on} at 2.2"
    expect describe(acme, a, "1.0", "2.3") == "new 2.2, {off} at 2.1, {on} at 2.2"
    expect describe(acme, a, "2.2", "2.3") == "omitted"
    expect describe(acme, a, "1.1", "2.0") == "omitted"
  })
}

test "nothing is redone unless both the reversal and the post have an action" with scenarios {
  with_server(() => {
    eve = set_up()
    (b, c) = (post_reshipped(eve, "B", leaves: none), post_reshipped(eve, "C", action: none))
    acme = add_client(eve, "acme", "1.1", "2.3")
    expect describe(acme, b, "1.1", "2.3") == "omitted"
    expect describe(acme, c, "1.1", "2.3") == "action_only -, {off} at 2.1"
  })
}

test "an action is redone where the change came back for good" with scenarios {
  with_server(() => {
    eve = set_up()
    (d, acme) = (post_twice_reshipped(eve, "D"), add_client(eve, "acme", "1.1", "2.5"))
    expect describe(acme, d, "1.1", "2.5") == "action_only -, {off} at 2.1, {on} at 2.4"
    expect describe(acme, d, "1.0", "2.3") == "action_only -, {off} at 2.1"
    expect describe(acme, d, "2.2", "2.5") == "omitted"
  })
}

test "a new target drops an acknowledgment if it moves the action to redo" with scenarios {
  with_server(() => {
    eve = set_up()
    (a, d) = (post_reshipped(eve, "A"), post_twice_reshipped(eve, "D"))
    acme = add_client(eve, "acme", "1.1", "2.2")
    for id in [a, d] { acme.acknowledge(id) }

    acme.set_target("2.5")
    expect acme.is_acknowledged(a) and not acme.is_acknowledged(d)
  })
}

test "correcting the action to redo calls for a new acknowledgment" with scenarios {
  with_server(() => {
    eve = set_up()
    (a, acme) = (post_reshipped(eve, "A"), add_client(eve, "acme", "1.1", "2.3"))
    seen = acme.version(a)
    expect acme.send_acknowledgment(a, seen).status() == 200

    expect eve.patch("/changes/{a}", `{"action":"Turn on exact rounding"}`).status() == 200
    left = acme.get("/notes?unacknowledged=true")
    expect left.int_at("items.size") == 1 and left.int_at("items.0.actions.size") == 2
    expect left.text_at("items.0.actions.1.text") == "Turn on exact rounding"
    expect acme.send_acknowledgment(a, seen).status() == 409
  })
}

test "a saved acknowledgment only stops counting if its entry gains an action" with scenarios {
  with_server(() => {
    eve = set_up()
    acme = add_client(eve, "acme", "1.1", "2.3")

    // These are the versions that earlier builds saved, which left A's own action out of its entry.
    // To save the same one here, A is only given its action afterward.
    (a, c) = (post_reshipped(eve, "A", action: none), post_reshipped(eve, "C", action: none))
    d = post_twice_reshipped(eve, "D")
    saved = [
      (a, "ee7e1a0d2b23120b446cf3ec07d69efb076eaf49d8e3bfe5a8433adc4ffc8d02"),
      (c, "4667382dd64608b974e7e26aa166ea2e6c66cf991b0485be7cd33444d6c9118b"),
      (d, "d0cac77014e9eec2099ecf594a4c792b86869d7a2cb2aeceba63e08e535d27cf"),
    ]

    for (id, version) in saved { expect acme.send_acknowledgment(id, version).status() == 200 }

    before = [c, d].map(id => acme.entry(id).body)
    expect eve.patch("/changes/{a}", json.object().put("action", on).finish()).status() == 200
    kill()
    start([])

    expect not acme.is_acknowledged(a)
    acme.acknowledge(a)
    expect acme.is_acknowledged(a)
    expect acme.is_acknowledged(c) and acme.is_acknowledged(d)
    expect [c, d].map(id => acme.entry(id).body) == before
    expect acme.entry(d).text_at("status") == "lost"
  })
}
