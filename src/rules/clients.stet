// The rules about clients' upgrades and acknowledgments.
part of state

fn client_rules(before: State, after: State, edit tx: Tx) {
  is_engineer = tx.role >= engineer_role
  plans_upgrade = after.clients.all_changes(before.clients, (id, was, _) => {
    if was is none { is_engineer } else { before.administrators.has((id, tx.user_id)) }
  })

  acknowledges = after.acknowledgments.all_changes(before.acknowledgments, ((client, _), _, _) => {
    before.administrators.has((client, tx.user_id))
  })

  kept_by_administrator =
    tx.keeps_rule("only its administrators act for a client", plans_upgrade and acknowledges)
  proved require kept_by_administrator
}

// The rules below never run. `State.rules` has them proved of every route.

// A change of upgrade keeps the acknowledgment if the entry is identical, and otherwise removes it.
spec fn follows_upgrade(before: State, after: State, key: (Text, Text)) -> Bool {
  (client, change) = key
  (was, now) =
    (before.acknowledgments.contents().get(key), after.acknowledgments.contents().get(key))
  if upgrade_of(before, client) is some(upgrade) and upgrade_of(after, client) != upgrade {
    if is_identical(before, after, client, change) { now == was } else { now is none }
  }
}

// A new acknowledgment is of the entry as it reads now, and names the administrator who gave it.
spec fn is_given_knowingly(before: State, after: State, tx: Tx, key: (Text, Text)) -> Bool {
  (client, change) = key
  (was, now) =
    (before.acknowledgments.contents().get(key), after.acknowledgments.contents().get(key))
  if now is not none and now != was {
    is_acknowledged(after, client, change)
      and acknowledgment_of(after, client, change)?.by == tx.user_id
      and before.administrators.has((client, tx.user_id))
  }
}

// A client with an unknown release could neither read its notes nor change its upgrade.
spec fn names_known_releases(before: State, after: State, client: Text) -> Bool {
  if upgrade_of(after, client) is some(upgrade) and upgrade_of(before, client) != upgrade {
    releases = after.releases.contents()
    releases.has(upgrade.installed) and releases.has(upgrade.target)
  }
}
