// These tests break each rule in `State.rules` on purpose. The routes never do, so nothing else
// would notice if a rule were weakened or removed.

// Returns the rule that the edit breaks, or "" if it breaks none.
fn broken_rule(user_id: Str, role: Int, make_edit: fn(edit State)) -> Text {
  before = example()
  var after = copy before, tx = saved_state.fake_tx(user_id, Moment.epoch(), role)
  make_edit(edit after)
  saved_state.run_rules(before, after, edit tx)
  if tx.broken_rule is some(rule) { "{rule.text()}" } else { "" }
}

fn by_engineer(make_edit: fn(edit State)) -> Text { broken_rule("eve", engineer_role, make_edit) }

fn by_member(user_id: Str, make_edit: fn(edit State)) -> Text { broken_rule(user_id, 0, make_edit) }

fn example() -> State {
  var state = State {}
  state.modules.put("payroll", Module { title: "Payroll" })
  state
}

test "only engineers change the catalog" {
  rule = "only engineers change the catalog"
  expect by_engineer(state => state.modules.put("stock", Module { title: "Stock" })) == ""
  expect by_member("ann", state => state.modules.put("stock", Module { title: "Stock" })) == rule
}
