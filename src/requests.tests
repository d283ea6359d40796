// The requests that tests send to the server.
import json
import server/scenarios { Reply, TestClient, as_user }

// ## People

pub const admin_token: Str = "the admin's token for tests"

fn with_token(name: Str, token: Str) -> TestClient {
  as_user(name).with_header("authorization", "Bearer {token}")
}

pub fn manager() -> TestClient { with_token("admin", admin_token) }

pub fn add_assessor(name: Str) -> TestClient { add_account(name, "assessor") }

pub fn add_manager(name: Str) -> TestClient { add_account(name, "manager") }

fn add_account(name: Str, role: Str) -> TestClient {
  body = json.object().put("name", name).put("role", role).finish()
  id = manager().post("/accounts", body).int_at("id")
  with_token(name, manager().post("/accounts/{id}/token", "").text_at("token"))
}

// ## The library

pub fn add_features(keys: [Text]) {
  for key in keys {
    expect manager().put("/features/{key}", `{"name":"A feature"}`).status() == 204
  }
}

// `is_withdrawn` is only in the body if it's given.
pub fn put_clause(
  key: Str,
  position: Int,
  wording: Str,
  triggers: List<Text>,
  is_withdrawn: Bool? = none,
  title: Str = "Standard",
) -> Reply {
  var body = json.object().put("title", title).put("wording", wording).put("position", position)
  if is_withdrawn is some(sent) { body = body.put("is_withdrawn", sent) }
  manager().put("/clauses/{key}", body.put("triggers", triggers).finish())
}

// Puts a clause that has to be accepted.
pub fn publish_clause(
  key: Str,
  position: Int,
  wording: Str,
  triggers: List<Text>,
  is_withdrawn: Bool? = none,
) {
  expect put_clause(key, position, wording, triggers, is_withdrawn).status() == 200
}

// ## Lodging

pub fn lodge_as(assessor: TestClient, reference: Str, features: List<Text>) -> Reply {
  body = json.object().put("reference", reference).put("site", "The site of {reference}")
  assessor.post("/applications", body.put("features", features).finish())
}

pub fn modify_as(assessor: TestClient, id: Int, reference: Str, features: List<Text>) -> Reply {
  body = json.object().put("reference", reference).put("features", features)
  assessor.post("/applications/{id}/modifications", body.finish())
}

// ## Changing an application
// Each of these is sent to its latest revision, except for `amend_at`.

pub fn revision_of(id: Int) -> Int { manager().get("/applications/{id}").int_at("revision") }

pub fn change(assessor: TestClient, id: Int, method: Str, path: Str, body: Str = "") -> Reply {
  assessor.call(method, "/applications/{id}/{path}?revision={revision_of(id)}", body)
}

pub fn amend(assessor: TestClient, id: Int, features: List<Text>) -> Reply {
  amend_at(assessor, id, features, revision: revision_of(id))
}

pub fn amend_at(assessor: TestClient, id: Int, features: List<Text>, revision: Int) -> Reply {
  body = json.object().put("features", features).finish()
  assessor.post("/applications/{id}/amendments?revision={revision}", body)
}

// `even_if_withdrawn` is only in the query if it's given.
pub fn keep(assessor: TestClient, id: Int, key: Str, even_if_withdrawn: Text? = none) -> Reply {
  var query = "revision={revision_of(id)}"
  if even_if_withdrawn is some(said) { query.add("&even_if_withdrawn={said}") }
  assessor.post("/applications/{id}/conditions/{key}/keep?{query}", "")
}

pub fn refresh(assessor: TestClient, id: Int) -> Reply { change(assessor, id, "POST", "refresh") }

pub fn approve(assessor: TestClient, id: Int) -> Reply { change(assessor, id, "POST", "approval") }
