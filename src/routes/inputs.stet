// Refuses what a route doesn't take. Ignoring it would let a question about the past pass for one
// about the present, or a request for a preview be carried out.
import error
import json
import url
import server/http { Request }

// Every route calls this before it reads or writes. The library ignores a query's unknown
// parameters, and a body that isn't read. It does refuse unknown fields in one that is.
pub fn allow_only(request: Request, parameters: [Str], reads_body: Bool = false) {
  (_, query) = request.target().cut('?')
  if not url.parse_query(query else "").all(parameter => parameters.has(parameter.name)) {
    fail error.bad_request("the query has a parameter that this route doesn't take")
  }

  // A GET's handler can't have a body among its inputs, so this reads it by hand.
  if not (reads_body or says_nothing(request.any_sent().body())) {
    fail error.bad_request("this route takes no body")
  }
}

// For a body with no required field, which may be left out.
pub fn optional_body<T: http.Input + Owned>(
  request: Request,
  body: http.Later<T>,
  take if_empty: T,
) -> T {
  if request.any_sent().body().is_empty() { if_empty } else { body.read() }
}

// Whether it's empty, or an object with no fields.
fn says_nothing(body: [u8]) -> Bool {
  text = body.utf8() else return false
  text.is_empty() or json.try_decode<Map<Text, Bool>>(text) == Map<Text, Bool>()
}
