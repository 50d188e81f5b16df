// What a start does with OWNER_NAME and OWNER_PASSWORD, which is the only way to become an owner.
import settings
import server/members
import ./state { database, owner_role }

// Fails unless OWNER_NAME is unset, names an owner, or can be added as one.
pub fn settle() {
  name = settings.text("OWNER_NAME") else {
    // With no name this adds nobody, but if there are no accounts yet, it logs what to set.
    return add_from_settings()
  }

  if role_of(name) is some(role) {
    if role < owner_role {
      fail settings.invalid(
        "OWNER_NAME",
        "that account isn't an owner. A new owner needs an unused name",
      )
    }

    return Log.line(
      "OWNER_PASSWORD was ignored, since that owner exists. Replacing the owner takes an unused OWNER_NAME"
    )
  }

  // Once there are accounts, this only logs why it couldn't.
  add_from_settings()
  if role_of(name) is none {
    fail settings.invalid(
      "OWNER_NAME",
      "the new owner can't be added, as the warning above says, so the service won't start after all",
    )
  }
}

// This has to find a stranger's unconfirmed address too, and gives that account nothing.
fn role_of(name: Str) -> Int? { database.members().any_by_name(name)?.role }

// A new owner outranks the earlier ones, and so can dismiss one whose account was lost.
fn add_from_settings() {
  highest = database.members().list().items.map(member => member.role).max() else 0
  role = max(owner_role, highest + 1)
  members.add_admin_from_env("OWNER_NAME", "OWNER_PASSWORD", database, role)
}
