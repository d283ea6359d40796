// What a caller is told when a change to an application is refused, and the reply to any request
// that fails.
import error
import json
import server/http
import ./assessment { Refusal }

pub fn for_refusal(refusal: Refusal) -> error.Error {
  match refusal {
    :closed => error.conflict("The application is no longer open.", code: "closed")
    :condition_not_found => error.not_found("The application has no such condition.")
    :not_in_draft =>
      error.conflict("Keep the condition before you revise it.", code: "not_in_draft")
    :too_many_conditions =>
      error.conflict("There's no room for another condition.", code: "too_many_conditions")
    :cites_unknown_own_keys(keys) => naming(
      keys,
      error.bad_request(
        "The wording refers to conditions that the application doesn't have:",
        code: "unknown_condition",
      ),
    )
    :broken_reference =>
      error.conflict("A condition refers to one that isn't in the draft.", code: "broken_reference")
    :decision_needed =>
      error.conflict("A condition is waiting for a decision.", code: "decision_needed")
    :clause_missing(keys) => naming(
      keys,
      error.conflict(
        "Send the features again as an amendment. They now call for clauses that the draft lacks:",
        code: "clause_missing",
      ),
    )
    :adopts_withdrawn_clause => clause_withdrawn("That clause has been withdrawn.")
    :keeps_withdrawn_clause(key) => naming(
      [key],
      clause_withdrawn(
        "Add even_if_withdrawn=true to the query to keep this clause, which has been withdrawn:"
      ),
    )
    :approves_withdrawn_clauses(keys) => naming(
      keys,
      clause_withdrawn(
        "Remove each withdrawn clause in the draft, or keep it with even_if_withdrawn=true:"
      ),
    )
  }
}

// Adopting, keeping and approving share this code, and each has its own message.
fn clause_withdrawn(take message: error.Sentence) -> error.Error {
  error.conflict(message, code: "clause_withdrawn")
}

// A refusal that lists these keys after its message. A message is logged, so it can't hold text
// that someone chose, and `reply` adds them for the caller alone.
fn naming(keys: [Text], take refusal: error.Error) -> error.Error {
  error.with_sentence(refusal, `{keys}`, [("keys", keys.join(", "))])
}

pub fn reply(request: http.Request, failure: error.Error) -> http.Response {
  some((_, [("keys", keys)])) = failure.sentence() else return http.json_errors(request, failure)
  body = json.object().put("error", "{failure.public_message()} {keys}").put("code", failure.code)
  http.json(failure.status, body.finish())
}
