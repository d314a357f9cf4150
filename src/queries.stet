// A check of the names in a request's query.
import error
import url
import server/http { Request }

// Fails with 400 at the first name that isn't known. The library would skip it, and a misspelled
// `subrange` would get an answer from another one.
pub fn refuse_unknown_names(request: Request, known: [Str]) {
  (_, query) = request.target().cut('?')
  for param in url.parse_query(query else "") {
    if not known.has(param.name) {
      fail error.with_field(
        error.bad_request("isn't a known name", code: "unknown_name"),
        param.name,
      )
    }
  }
}
