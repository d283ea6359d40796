// What a test can start from. Each runs the real server and a database, on a simulated network.
import json
import keys { FakeKeys }
import sql
import server/db { Schema }
import server/scenarios { TestClient }
import server/test_db
import ./database
import ./main
import ./replies { keys_of }
import ./requests { add_assessor, approve, change, lodge_as, manager, publish_clause }
import ./samples

// The test database accepts any client, so its password is empty.
pub fn test_keys() -> FakeKeys {
  FakeKeys.with_keys([("DATABASE_URL", "".bytes), ("ADMIN_TOKEN", requests.admin_token.bytes)])
}

pub fn with_server(scene: fn()) { test_db.run(main.main, database.Migrations.steps, scene) }

// Starts the server on rows that were saved when only the first `migrations` had run.
pub fn with_old_rows(migrations: Int, inserts: [Sql], scene: fn()) {
  test_db.run(main.main, database.Migrations.steps[..migrations], inserts: inserts, scene)
}

// Starts the server with the sample clauses published.
pub fn with_library(scene: fn()) {
  with_server(() => {
    for key in ["driveway", "pool", "spa"] {
      expect manager().put("/features/{key}", `{"name":"A feature"}`).status() == 204
    }

    for key, clause in samples.library {
      expect publish_clause(key, clause.position, clause.wording, clause.triggers).status() == 200
    }

    scene()
  })
}

// Ann has approved DA-1, after rewording the fence, removing the bond and adding her own condition.
pub fn with_approval(scene: fn(TestClient)) {
  with_server(() => {
    for key in ["drive", "pool"] { _ = manager().put("/features/{key}", `{"name":"A feature"}`) }
    _ = publish_clause("crossover", 10, "Seal the crossover.", ["drive"])
    _ = publish_clause("fence", 20, "Fence the water.", ["pool"])
    _ = publish_clause("filling", 30, "Meet condition [[fence]].", ["pool"])
    _ = publish_clause("bond", 40, "Pay the bond.", ["pool"])

    ann = add_assessor("ann")
    _ = lodge_as(ann, "DA-1", ["pool"])
    _ = change(ann, 1, "PATCH", "conditions/fence", `{"wording":"Use glass."}`)
    _ = change(ann, 1, "DELETE", "conditions/bond")
    _ = change(ann, 1, "POST", "conditions", `{"title":"Trees","wording":"Keep them."}`)
    expect keys_of(approve(ann, 1)) == ["fence", "filling", "own-1"]
    scene(ann)
  })
}

// Ann has lodged DA-1 with a pool, so its draft is the fence and then the bond, which reads "Pay.".
pub fn with_bond(scene: fn(TestClient)) {
  with_server(() => {
    for key in ["drive", "pool"] { _ = manager().put("/features/{key}", `{"name":"A feature"}`) }
    _ = publish_clause("fence", 10, "Fence the water.", ["pool"])
    _ = publish_bond("Pay.", ["pool"])

    ann = add_assessor("ann")
    expect keys_of(lodge_as(ann, "DA-1", ["pool"])) == ["fence", "bond"]
    scene(ann)
  })
}

// Returns the bond's version. `is_withdrawn` is only sent if it's given.
pub fn publish_bond(wording: Str, triggers: List<Text>, is_withdrawn: Bool? = none) -> Int {
  var body = json.object().put("title", "Bond").put("wording", wording).put("position", 20)
  if is_withdrawn is some(sent) { body = body.put("is_withdrawn", sent) }
  manager().put("/clauses/bond", body.put("triggers", triggers).finish()).int_at("version")
}

pub fn withdraw_bond() -> Int { publish_bond("Pay.", ["pool"], is_withdrawn: true) }
