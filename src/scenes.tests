// Helpers for tests that run the real server beside an empty database, on a simulated network.
import json
import keys { FakeKeys }
import server/db { Schema }
import server/scenarios { Reply, TestClient, as_user }
import server/test_db
import ./database
import ./main
import ./samples

const admin_token: Str = "the admin's token for tests"

// The test database accepts any client, so its password is empty.
pub fn test_keys() -> FakeKeys {
  FakeKeys.with_keys([("DATABASE_URL", "".bytes), ("ADMIN_TOKEN", admin_token.bytes)])
}

pub fn with_server(scene: fn()) { test_db.run(main.main, database.Migrations.steps, scene) }

fn with_token(name: Str, token: Str) -> TestClient {
  as_user(name).with_header("authorization", "Bearer {token}")
}

pub fn manager() -> TestClient { with_token("admin", admin_token) }

pub fn add_assessor(name: Str) -> TestClient {
  body = json.object().put("name", name).put("role", "assessor").finish()
  id = manager().post("/accounts", body).int_at("id")
  with_token(name, manager().post("/accounts/{id}/token", "").text_at("token"))
}

pub fn publish_clause(key: Str, position: Int, wording: Str, triggers: List<Text>) -> Reply {
  body = json.object().put("title", "Standard").put("wording", wording).put("position", position)
  manager().put("/clauses/{key}", body.put("triggers", triggers).finish())
}

// Starts the server with the sample clauses published.
pub fn with_library(scene: fn()) {
  with_server(() => {
    for key in ["driveway", "pool", "spa"] {
      expect manager().put("/features/{key}", `{"name":"A feature"}`).status() == 204
    }

    for key, clause in samples.library {
      expect publish_clause(key, clause.position, clause.wording, clause.triggers).status() == 200
    }

    scene()
  })
}
