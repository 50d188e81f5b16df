// Who may do what. A route that takes `Staff` is for engineers, and every other test of the caller
// is here.
import error
import server/http { Staff }
import ./state { owner_role }

pub fn require_owner(caller: Staff<Text>) {
  if caller.role < owner_role { fail error.forbidden("only the owner may do that") }
}
