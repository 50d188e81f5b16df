// The rules about questions and their answers.
part of state

fn question_rules(before: State, after: State, edit tx: Tx) {
  by_asker = after.questions.all_new_values(
    before.questions,
    row => row.owner,
    client => { before.administrators.has((client, tx.user_id)) },
  )
  kept_by_asker = tx.keeps_rule("only its administrators ask in a client's name", by_asker)
  proved require kept_by_asker

  is_left_alone = after.questions.all_old_rows(before.questions, row => {
    tx.role >= engineer_role or before.administrators.has((row.owner, tx.user_id))
  })

  kept_is_left_alone = tx.keeps_rule("nobody changes another client's question", is_left_alone)
  proved require kept_is_left_alone

  within_quota = after.questions.all_new_values(
    before.questions,
    row => row.owner,
    client => { after.questions.count_by(it => it.client, client) <= 10_000 },
  )
  tx.guard_rule(
    "questions have a quota",
    within_quota,
    message: "A client has at most 10,000 questions.",
  )
}

// The rules below never run. `State.rules` has them proved of every route.

// A question is about a change that its client faces, and afterward only its answer changes. So it
// can't be steered to clients who face another change, or be passed off as another client's.
spec fn is_asked_fairly(before: State, after: State, id: Text) -> Bool {
  stored = after.questions.contents().get(id) else return true
  now = row_of(stored) else return false
  match before.questions.contents().get(id) {
    none => entry_of(before, stored.owner, now.change) is not none
    some(earlier) => earlier.owner == stored.owner
      and row_of(earlier) is some(was)
      and now == Question { ..was, answer: now.answer }
  }
}

// A new question names the person who asked it, and only an engineer writes an answer.
spec fn has_true_authors(before: State, after: State, tx: Tx, id: Text) -> Bool {
  stored = after.questions.contents().get(id) else return true
  now = row_of(stored) else return false
  match before.questions.contents().get(id) {
    none => now.by == tx.user_id and now.answer is none
    some(earlier) => tx.role >= engineer_role or row_of(earlier) == now
  }
}

// A new question names the releases that its client has saved. No later write changes those, or
// gives any to a question that has none.
spec fn names_its_upgrade(before: State, after: State, id: Text) -> Bool {
  stored = after.questions.contents().get(id) else return true
  now = row_of(stored) else return false
  match before.questions.contents().get(id) {
    none => upgrade_of(before, stored.owner) is some(Upgrade { installed, target, .. })
      and now.upgrade == AskedUpgrade { installed, target }
    some(earlier) => row_of(earlier) is some(was) and now.upgrade == was.upgrade
  }
}
