// Reading the server's replies, in tests.
import json
import server/scenarios { Reply, TestClient }
import ./draft { Draft }

pub fn draft_in(reply: Reply) -> Draft { json.decode<Draft>(reply.json_at("draft")) }

// Returns the keys of the conditions in a reply's draft, in order.
pub fn keys_of(reply: Reply) -> List<Text> {
  List.filled_by(
    reply.int_at("draft.conditions.size"),
    index => reply.text_at("draft.conditions.{index}.key"),
  )
}

// Returns each condition's number, key, version, text and causes, and then its flag if it has one.
pub fn summary_of(reply: Reply) -> List<Text> {
  draft = draft_in(reply)
  draft.conditions.map(line => {
    flag = draft.decisions_needed.first_where(entry => entry.key == line.key)
    "{line.number} {line.key} v{line.clause_version else 0} {line.text} [{line.causes.join(" ")}]"
      + (flag.map(entry => " {entry.reason}") else "")
  })
}

// Returns the keys that a refusal's message ends with.
pub fn named_in(reply: Reply) -> List<Text> {
  message = reply.text_at("error")
  (message.cut_text(": ").1 else return []).split_text(", ").map(key => copy key)
}

// Expects 409 with this code, and a message that names just these keys.
pub fn expect_refusal(reply: Reply, code: Str, named: [Text] = []) {
  expect reply.status() == 409 and reply.text_at("code") == code and named_in(reply) == named
}

// Returns each line of the report of outdated clauses, as its reference and its clause's key.
pub fn reported(client: TestClient, query: Str = "") -> List<Text> {
  page = client.get("/outdated-clauses{query}")
  List.filled_by(page.int_at("items.size"), index => {
    page.text_at("items.{index}.reference") + " " + page.text_at("items.{index}.clause")
  })
}
