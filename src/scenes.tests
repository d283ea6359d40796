// What a test can start from. Each runs the real server and a database, on a simulated network.
import keys { FakeKeys }
import sql
import server/db { Schema }
import server/scenarios { TestClient }
import server/test_db
import ./database
import ./main
import ./replies { keys_of }
import ./requests { add_assessor, add_features, approve, change, lodge_as, publish_clause }
import ./samples

// The test database accepts any client, so its password is empty.
pub fn test_keys() -> FakeKeys {
  FakeKeys.with_keys([("DATABASE_URL", "".bytes), ("ADMIN_TOKEN", requests.admin_token.bytes)])
}

pub fn with_server(scene: fn()) { test_db.run(main.main, database.Migrations.steps, scene) }

// Some of the migrations in database.stet, each with the number of steps that come before it.
pub table Migration          | steps_before: Int {
  add_kept_at_version        | 23
  reference_has_one_spelling | 24
  add_modifications          | 25
}

// Starts the server on rows that were saved just before this migration, which it then runs.
pub fn with_rows_before(migration: Migration, inserts: [Sql], scene: fn()) {
  earlier = database.Migrations.steps[..migration.steps_before]
  test_db.run(main.main, earlier, inserts: inserts, scene)
}

// ## The sample library

// The features are driveway, pool and spa, and the clauses are those in samples.tests. Nothing has
// been lodged.
pub fn with_library(scene: fn()) {
  with_server(() => {
    add_features(["driveway", "pool", "spa"])
    for key, clause in samples.library {
      publish_clause(key, clause.position, clause.wording, clause.triggers)
    }

    scene()
  })
}

// ## An application of Ann's
// In each of these the features are drive and pool, and Ann has lodged DA-1 with a pool, as
// application 1. The scene is given her client.

pub fn with_fence_and_bond(scene: fn(TestClient)) {
  with_server(() => {
    add_features(["drive", "pool"])
    publish_clause("fence", 10, "Fence the water.", ["pool"])
    publish_clause("bond", 20, "Pay.", ["pool"])

    ann = add_assessor("ann")
    expect keys_of(lodge_as(ann, "DA-1", ["pool"])) == ["fence", "bond"]
    scene(ann)
  })
}

// Withdraws the bond of `with_fence_and_bond`, and changes nothing else in it.
pub fn withdraw_bond() {
  publish_clause("bond", 20, "Pay.", ["pool"], is_withdrawn: true)
}

// The library also has a crossover, which a drive would put first in the draft.
pub fn with_fence_filling_and_bond(scene: fn(TestClient)) {
  with_server(() => {
    add_features(["drive", "pool"])
    publish_clause("crossover", 10, "Seal the crossover.", ["drive"])
    publish_clause("fence", 20, "Fence the water.", ["pool"])
    publish_clause("filling", 30, "Meet condition [[fence]].", ["pool"])
    publish_clause("bond", 40, "Pay the bond.", ["pool"])

    ann = add_assessor("ann")
    expect keys_of(lodge_as(ann, "DA-1", ["pool"])) == ["fence", "filling", "bond"]
    scene(ann)
  })
}

// Ann has approved DA-1, after rewording the fence, removing the bond and adding her own condition.
pub fn with_approval(scene: fn(TestClient)) {
  with_fence_filling_and_bond(ann => {
    _ = change(ann, 1, "PATCH", "conditions/fence", `{"wording":"Use glass."}`)
    _ = change(ann, 1, "DELETE", "conditions/bond")
    _ = change(ann, 1, "POST", "conditions", `{"title":"Trees","wording":"Keep them."}`)
    expect keys_of(approve(ann, 1)) == ["fence", "filling", "own-1"]
    scene(ann)
  })
}
