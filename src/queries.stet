// The library ignores a query that a route doesn't read, though it may change what the caller
// meant.
import error { Sentence }
import server/http { Request }

// Call this before looking anything up, so that the refusal says nothing about what exists.
pub fn refuse_any(request: Request, why: Sentence = "this route takes no query") {
  if request.target().cut('?').1 is some(query) and not query.is_empty() {
    fail error.bad_request(why)
  }
}
