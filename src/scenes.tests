// Helpers for tests that run the real server beside an empty database, on a simulated network.
import json
import keys { FakeKeys }
import sql
import server/db { Schema }
import server/scenarios { Reply, TestClient, as_user }
import server/test_db
import ./database
import ./draft { Draft }
import ./main
import ./samples

const admin_token: Str = "the admin's token for tests"

// The test database accepts any client, so its password is empty.
pub fn test_keys() -> FakeKeys {
  FakeKeys.with_keys([("DATABASE_URL", "".bytes), ("ADMIN_TOKEN", admin_token.bytes)])
}

pub fn with_server(scene: fn()) { test_db.run(main.main, database.Migrations.steps, scene) }

// Starts the server on rows that were saved when only the first `migrations` had run.
pub fn with_old_rows(migrations: Int, inserts: [Sql], scene: fn()) {
  test_db.run(main.main, database.Migrations.steps[..migrations], inserts: inserts, scene)
}

fn with_token(name: Str, token: Str) -> TestClient {
  as_user(name).with_header("authorization", "Bearer {token}")
}

pub fn manager() -> TestClient { with_token("admin", admin_token) }

pub fn add_assessor(name: Str) -> TestClient { add_account(name, "assessor") }

pub fn add_account(name: Str, role: Str) -> TestClient {
  body = json.object().put("name", name).put("role", role).finish()
  id = manager().post("/accounts", body).int_at("id")
  with_token(name, manager().post("/accounts/{id}/token", "").text_at("token"))
}

pub fn publish_clause(key: Str, position: Int, wording: Str, triggers: List<Text>) -> Reply {
  body = json.object().put("title", "Standard").put("wording", wording).put("position", position)
  manager().put("/clauses/{key}", body.put("triggers", triggers).finish())
}

// Starts the server with the sample clauses published.
pub fn with_library(scene: fn()) {
  with_server(() => {
    for key in ["driveway", "pool", "spa"] {
      expect manager().put("/features/{key}", `{"name":"A feature"}`).status() == 204
    }

    for key, clause in samples.library {
      expect publish_clause(key, clause.position, clause.wording, clause.triggers).status() == 200
    }

    scene()
  })
}

pub fn lodge_as(assessor: TestClient, reference: Str, features: List<Text>) -> Reply {
  body = json.object().put("reference", reference).put("site", "The site of {reference}")
  assessor.post("/applications", body.put("features", features).finish())
}

// Amends the first application that was lodged.
pub fn amend_as(assessor: TestClient, revision: Int, features: List<Text>) -> Reply {
  body = json.object().put("features", features).finish()
  assessor.post("/applications/1/amendments?revision={revision}", body)
}

pub fn modify_as(assessor: TestClient, id: Int, reference: Str, features: List<Text>) -> Reply {
  body = json.object().put("reference", reference).put("features", features)
  assessor.post("/applications/{id}/modifications", body.finish())
}

// Sends a change to an application's latest revision.
pub fn change(assessor: TestClient, id: Int, method: Str, path: Str, body: Str = "") -> Reply {
  revision = manager().get("/applications/{id}").int_at("revision")
  assessor.call(method, "/applications/{id}/{path}?revision={revision}", body)
}

// Keeps a condition at the application's latest revision, with `even_if_withdrawn` in the query.
pub fn keep_saying(assessor: TestClient, id: Int, key: Str, even_if_withdrawn: Str) -> Reply {
  revision = manager().get("/applications/{id}").int_at("revision")
  query = "revision={revision}&even_if_withdrawn={even_if_withdrawn}"
  assessor.post("/applications/{id}/conditions/{key}/keep?{query}", "")
}

// Ann has approved DA-1, after rewording the fence, removing the bond and adding her own condition.
pub fn with_approval(scene: fn(TestClient)) {
  with_server(() => {
    for key in ["drive", "pool"] { _ = manager().put("/features/{key}", `{"name":"A feature"}`) }
    _ = publish_clause("crossover", 10, "Seal the crossover.", ["drive"])
    _ = publish_clause("fence", 20, "Fence the water.", ["pool"])
    _ = publish_clause("filling", 30, "Meet condition [[fence]].", ["pool"])
    _ = publish_clause("bond", 40, "Pay the bond.", ["pool"])

    ann = add_assessor("ann")
    _ = lodge_as(ann, "DA-1", ["pool"])
    _ = change(ann, 1, "PATCH", "conditions/fence", `{"wording":"Use glass."}`)
    _ = change(ann, 1, "DELETE", "conditions/bond")
    _ = change(ann, 1, "POST", "conditions", `{"title":"Trees","wording":"Keep them."}`)
    expect keys_of(change(ann, 1, "POST", "approval")) == ["fence", "filling", "own-1"]
    scene(ann)
  })
}

// Ann has lodged DA-1 with a pool, so its draft is the fence and then the bond, which reads "Pay.".
pub fn with_bond(scene: fn(TestClient)) {
  with_server(() => {
    for key in ["drive", "pool"] { _ = manager().put("/features/{key}", `{"name":"A feature"}`) }
    _ = publish_clause("fence", 10, "Fence the water.", ["pool"])
    _ = publish_bond("Pay.", ["pool"])

    ann = add_assessor("ann")
    expect keys_of(lodge_as(ann, "DA-1", ["pool"])) == ["fence", "bond"]
    scene(ann)
  })
}

// Returns the bond's version. `is_withdrawn` is only sent if it's given.
pub fn publish_bond(wording: Str, triggers: List<Text>, is_withdrawn: Bool? = none) -> Int {
  var body = json.object().put("title", "Bond").put("wording", wording).put("position", 20)
  if is_withdrawn is some(sent) { body = body.put("is_withdrawn", sent) }
  manager().put("/clauses/bond", body.put("triggers", triggers).finish()).int_at("version")
}

pub fn withdraw_bond() -> Int { publish_bond("Pay.", ["pool"], is_withdrawn: true) }

// Returns each condition's number, key, version, text and causes, and then its flag if it has one.
pub fn summary_of(reply: Reply) -> List<Text> {
  draft = json.decode<Draft>(reply.json_at("draft"))
  draft.conditions.map(line => {
    flag = draft.decisions_needed.first_where(entry => entry.key == line.key)
    "{line.number} {line.key} v{line.clause_version else 0} {line.text} [{line.causes.join(" ")}]"
      + (flag.map(entry => " {entry.reason}") else "")
  })
}

// Returns the keys of the conditions in a reply's draft, in order.
pub fn keys_of(reply: Reply) -> List<Text> {
  List.filled_by(
    reply.int_at("draft.conditions.size"),
    index => reply.text_at("draft.conditions.{index}.key"),
  )
}

// Returns the keys that a refusal's message ends with.
pub fn named_in(reply: Reply) -> List<Text> {
  message = reply.text_at("error")
  (message.cut_text(": ").1 else return []).split_text(", ").map(key => copy key)
}
