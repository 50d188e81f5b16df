// Reads a route's query. The library ignores a name that it doesn't know, so a misspelled filter
// would get the answer to another question.
import error
import format
import url
import server/http { Later, Request }

const names_in<T: http.Query>: List<Str> = format.names_of<T, http.InQuery>()

// A handler calls this first, so that a bad query is refused whatever the caller may see.
pub fn read<T: http.Query + Owned + http.Input>(request: Request, query: Later<T>) -> T {
  (_, sent) = request.target().cut('?')
  for param in url.parse_query(sent else "") {
    if not names_in<T>.has(param.name) {
      unknown = error.bad_request("isn't a known field", code: "unknown_name")
      fail error.with_field(unknown, param.name)
    }
  }

  query.read()
}
