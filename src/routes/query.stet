// What a read's query string may have in it.
import error
import url
import server/http { Request }

// The library ignores a parameter that a route doesn't take. Here that would let a question about
// the past, such as `?date=2020-01-01`, pass for one about the present.
pub fn allow_only(request: Request, names: [Str]) {
  (_, query) = request.target().cut('?')
  if not url.parse_query(query else "").all(parameter => names.has(parameter.name)) {
    fail error.bad_request("the query has a parameter that this route doesn't take")
  }
}
