// These tests break each rule in `State.rules` on purpose. The routes never do, so nothing else
// would notice if a rule were weakened or removed.
import server/members
import ./posts { Post }

// Returns the rule that the edit breaks, or "" if it breaks none.
fn broken_rule(user_id: Str, role: Int, make_edit: fn(edit State)) -> Text {
  before = example()
  var after = copy before, tx = saved_state.fake_tx(user_id, Moment.epoch(), role)
  make_edit(edit after)
  saved_state.run_rules(before, after, edit tx)
  if tx.broken_rule is some(rule) { "{rule.text()}" } else { "" }
}

fn by_engineer(make_edit: fn(edit State)) -> Text { broken_rule("eve", engineer_role, make_edit) }

fn by_member(user_id: Str, make_edit: fn(edit State)) -> Text { broken_rule(user_id, 0, make_edit) }

fn example() -> State {
  var state = State {}
  state.modules.put("payroll", Module { title: "Payroll" })
  state.releases.put("1.0", Release { branch: "1.x", follows: none, depth: 0 })
  state.releases.put("1.1", following("1.0", depth: 1))
  post = Post { title: "Rounding", kind: :fix, modules: ["payroll"] }
  state.changes.put("rounding", Change { post, history: [] })
  put_client(edit state, "acme", target: "1.0")
  state.administrators.put(("acme", "ann"), Administrator {})
  put_question(edit state, "first")
  state
}

fn put_question(edit state: State, id: Str) {
  question = Question { change: "rounding", text: "Why?", by: "ann", at: Moment.epoch() }
  state.questions.put(id, Private("acme", question))
}

fn put_client(edit state: State, id: Str, target: Name) {
  upgrade = Upgrade { installed: "1.0", target, modules: ["payroll"] }
  state.clients.put(id, Private(id, Client { name: id, upgrade }))
}

fn following(parent: Name, depth: Int) -> Release {
  Release { branch: "1.x", follows: parent, depth }
}

test "only engineers change the catalog" {
  rule = "only engineers change the catalog"
  expect by_engineer(state => state.modules.put("stock", Module { title: "Stock" })) == ""
  expect by_member("ann", state => state.modules.put("stock", Module { title: "Stock" })) == rule
  expect by_member("ann", state => state.releases.remove("1.1")) == rule
  expect by_member("ann", state => state.changes.remove("rounding")) == rule
}

test "releases stay a tree" {
  rule = "a release is added below the one that it follows, and never moves"
  expect by_engineer(state => state.releases.put("1.2", following("1.1", depth: 2))) == ""
  expect by_engineer(state => state.releases.put("1.2", following("1.1", depth: 3))) == rule
  expect by_engineer(state => state.releases.put("1.2", following("0.9", depth: 2))) == rule
  expect by_engineer(state => state.releases.put("1.0", following("1.1", depth: 2))) == rule
  expect by_engineer(state => state.releases.remove("1.0")) == "That release is in use."
}

test "a change is never removed" {
  expect by_engineer(state => state.changes.remove("rounding")) == "a change is never removed"
}

fn record_history(history: List<Record>) -> Text {
  by_engineer(state => _ = state.changes.update("rounding", change => change.history = history))
}

test "a change's history makes sense" {
  rule = "each of a change's records is for a different, known release"
  shipped = Record { release: "1.0", event: :shipped }
  expect record_history([shipped, Record { release: "1.1", event: :reversed }]) == ""
  expect record_history([shipped, shipped]) == rule
  expect record_history([Record { release: "9.0", event: :shipped }]) == rule
  expect record_history([Record { release: "1.0", event: :reversed }]).contains("only be reversed")
}

test "only engineers appoint administrators" {
  expect by_member("ann", state => state.administrators.put(("acme", "bo"), Administrator {}))
    == "only engineers appoint administrators"
}

// Returns whether the owner may give this role to someone who administers these clients.
fn may_give_role(role: Int, clients: [Str]) -> Bool {
  var state = example(), tx = saved_state.fake_tx("owner", Moment.epoch(), owner_role)
  eve = members.add_account(edit tx, "eve", members.no_password(), database)
  for client in clients { state.administrators.put((client, eve.id), Administrator {}) }
  members.set_role(edit tx, eve.id, role, members.allowed_by_app(), database)
  saved_state.run_rules(state, state, edit tx)
  tx.broken_rule is none
}

test "a dismissed engineer administers no client" {
  expect may_give_role(0, clients: []) and may_give_role(engineer_role, clients: ["acme"])
  expect not may_give_role(0, clients: ["acme"])
}

test "only its administrators act for a client" {
  rule = "only its administrators act for a client"
  expect by_member("ann", state => put_client(edit state, "acme", target: "1.1")) == ""
  expect by_member("bo", state => put_client(edit state, "acme", target: "1.1")) == rule
  expect by_engineer(state => put_client(edit state, "acme", target: "1.1")) == rule
  expect by_member("ann", state => put_client(edit state, "bolt", target: "1.1")) == rule

  row = Private("acme", Acknowledgment { version: "", by: "ann", at: Moment.epoch() })
  expect by_member("ann", state => state.acknowledgments.put(("acme", "rounding"), row)) == ""
  expect by_engineer(state => state.acknowledgments.put(("acme", "rounding"), row)) == rule
}

test "a question belongs to the client who asked it" {
  expect by_member("ann", state => put_question(edit state, "second")) == ""
  expect by_engineer(state => put_question(edit state, "second"))
    == "only its administrators ask in a client's name"
  expect by_member("bo", state => state.questions.remove("first"))
    == "nobody changes another client's question"
}

test "a client has at most 10,000 questions" {
  expect by_member("ann", state => for i in 1..10_000 { put_question(edit state, "{i}") }) == ""
  expect by_member("ann", state => for i in 0..10_000 { put_question(edit state, "{i}") })
    == "A client has at most 10,000 questions."
}
