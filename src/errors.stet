// The reply to a request that fails.
import error
import json
import server/http

// A refusal that lists these keys after its message. A message is logged, so it can't hold text
// that someone chose, and `reply` adds them for the caller alone.
pub fn naming(keys: [Text], take refusal: error.Error) -> error.Error {
  error.with_sentence(refusal, `{keys}`, [("keys", keys.join(", "))])
}

pub fn reply(request: http.Request, failure: error.Error) -> http.Response {
  some((_, [("keys", keys)])) = failure.sentence() else return http.json_errors(request, failure)
  body = json.object().put("error", "{failure.public_message()} {keys}").put("code", failure.code)
  http.json(failure.status, body.finish())
}
