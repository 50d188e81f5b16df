// The rules about who administers each client.
part of state

fn administrator_rules(before: State, after: State, edit tx: Tx) {
  is_engineer = tx.role >= engineer_role
  is_appointed = after.administrators.all_changes(before.administrators, (_, _, _) => is_engineer)
  kept_is_appointed = tx.keeps_rule("only engineers appoint administrators", is_appointed)
  proved require kept_is_appointed

  leaves_no_place = tx.members.new_roles().all(given => {
    given.role >= engineer_role or after.administrators.count_by(it => it.member, given.id) == 0
  })

  tx.guard_rule("a dismissed engineer administers no client", leaves_no_place)
}
