// The rules about modules, releases and changes.
part of state

fn catalog_rules(before: State, after: State, edit tx: Tx) {
  is_engineer = tx.role >= engineer_role
  by_engineer = after.modules.all_changes(before.modules, (_, _, _) => is_engineer)
    and after.releases.all_changes(before.releases, (_, _, _) => is_engineer)
    and after.changes.all_changes(before.changes, (_, _, _) => is_engineer)
  kept_by_engineer = tx.keeps_rule("only engineers change the catalog", by_engineer)
  proved require kept_by_engineer

  release_rules(before, after, edit tx)
  history_rules(before, after, edit tx)
}

fn release_rules(before: State, after: State, edit tx: Tx) {
  is_tree = after.releases.all_changes(before.releases, (_, was, now) => {
    release = now else return true
    was is none and after.is_in_place(release)
  })

  kept_is_tree =
    tx.keeps_rule("a release is added below the one that it follows, and never moves", is_tree)
  proved require kept_is_tree

  is_unused = after.releases.all_changes(before.releases, (name, _, now) => {
    now is not none or not after.uses_release(name)
  })

  tx.guard_rule("a release that's in use stays", is_unused, message: "That release is in use.")
}

fn State.is_in_place(self, release: Release) -> Bool {
  follows = release.follows else return release.depth == 0
  @releases.get(follows) is some(parent) and release.depth == parent.depth + 1
}

fn State.uses_release(self, name: Str) -> Bool {
  @releases.count_by(it => it.follows, name) > 0
    or @changes.count_by(it => it.release, name) > 0
    or @clients.count_by(it => it.release, name) > 0
}

fn history_rules(before: State, after: State, edit tx: Tx) {
  // Every client's list of questions looks up the change of each one.
  stays = after.changes.all_changes(before.changes, (_, _, now) => now is not none)
  kept_stays = tx.keeps_rule("a change is never removed", stays)
  proved require kept_stays

  is_placed = after.changes.all_new_values(
    before.changes,
    change => change.history,
    history => {
      history.all(record => {
        after.releases.has(record.release)
          and history.count(other => other.release == record.release) == 1
      })
    },
  )
  tx.guard_rule("each of a change's records is for a different, known release", is_placed)

  // Such a record is in the wrong place, or the record of the change's arrival is missing.
  has_cause = after.changes.all_new_values(
    before.changes,
    change => change.history,
    history => {
      history.all(
        record => record.event is not :reversed or after.had_change_before(record, history)
      )
    },
  )
  tx.guard_rule(
    "a reversal reverses something",
    has_cause,
    message: "A change can only be reversed in a release that follows one which has it.",
  )
}

fn State.had_change_before(self, record: Record, history: [Record]) -> Bool {
  parent = @releases.get(record.release)?.follows else return false
  plans.lineage(@releases, parent).arrival(history) is not none
}
