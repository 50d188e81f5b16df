// The rules about questions and their answers.
part of state

fn question_rules(before: State, after: State, edit tx: Tx) {
  by_asker = after.questions.all_new_values(
    before.questions,
    row => row.owner,
    client => { before.administrators.has((client, tx.user_id)) },
  )
  kept_by_asker = tx.keeps_rule("only its administrators ask in a client's name", by_asker)
  proved require kept_by_asker

  is_left_alone = after.questions.all_old_rows(before.questions, row => {
    tx.role >= engineer_role or before.administrators.has((row.owner, tx.user_id))
  })

  kept_is_left_alone = tx.keeps_rule("nobody changes another client's question", is_left_alone)
  proved require kept_is_left_alone

  within_quota = after.questions.all_new_values(
    before.questions,
    row => row.owner,
    client => { after.questions.count_by(it => it.client, client) <= 10_000 },
  )
  tx.guard_rule(
    "questions have a quota",
    within_quota,
    message: "A client has at most 10,000 questions.",
  )
}

// This never runs. `State.rules` has it proved of every route.
spec fn is_asked_or_answered(before: State, after: State, tx: Tx, id: Text) -> Bool {
  stored = after.questions.contents().get(id) else return true
  now = row_of(stored) else return false
  earlier =
    before.questions.contents().get(id) else return is_asked_fairly(before, tx, stored.owner, now)
  earlier.owner == stored.owner and row_of(earlier) is some(was) and is_only_answered(tx, was, now)
}

// A new question is about a change that its client faces, and has no answer. It names the person
// who asked it, and the releases that the client has saved.
spec fn is_asked_fairly(state: State, tx: Tx, client: Text, question: Question) -> Bool {
  entry_of(state, client, question.change) is not none
    and question.answer is none
    and question.by == tx.user_id
    and upgrade_of(state, client) is some(Upgrade { installed, target, .. })
    and question.upgrade == AskedUpgrade { installed, target }
}

// Afterward only its answer changes, and only an engineer writes that. So it can't be steered to
// clients who face another change, or be given another upgrade.
spec fn is_only_answered(tx: Tx, was: Question, now: Question) -> Bool {
  now == Question { ..was, answer: now.answer } and (now == was or tx.role >= engineer_role)
}
