// Refusing a request because of one of its fields.
import error { Sentence }
import json
import server/http { Response }

pub fn invalid(field: Str, why: Sentence) -> error.Error {
  error.with_field(error.bad_request(why), field)
}

// The reply that `invalid` leads to, for a reason that quotes what the scientist wrote. An error
// can't hold that, because its message may be logged.
pub fn invalid_reply(field: Str, why: Str) -> Response {
  body =
    json.object().put("error", "bad_request").put("message", "{field}: {why}").put("field", field)
  http.json(400, body.finish())
}
