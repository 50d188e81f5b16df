// Every other write waits while one runs, and the store limits its time, memory and size. So a
// write that finds that it has too much to do gives way: it saves nothing, and its caller is told
// nothing. Its route then does some of the work outside that write, and tries again.
import error
import server/http { Request, Response }
import server/saved_state { Author }
import ./state { database, State }

// A write fails with this to give way.
pub data TooMuchWork {}

// It's like `database.write`, but returns none if `change` gave way.
pub fn try_write(
  request: Request,
  caller: any Author,
  change: saved_state.Edit<State, Response, TooMuchWork>,
) -> Response? {
  // The store only lets a request write again once it has rolled back and then been refused, and
  // the refusal has to be an Error. This one never leaves this function.
  database.write(request, caller, (state, tx) => {
    change(edit state, edit tx) catch TooMuchWork(_) {
      tx.rollback()
      fail error.conflict(code: "gave_way")
    }
  }) catch error.Error { code: "gave_way", .. } {
    none
  }
}
