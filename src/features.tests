import keys
import server/scenarios
import ./replies { reported }
import ./requests { manager }
import ./scenes { with_fence_and_bond }

with scenarios
with Keys, keys.KeyChecks = scenes.test_keys()

test "renaming a feature changes no draft, and outdates no clause" {
  with_fence_and_bond(ann => {
    before = ann.get("/applications/1/draft")
    expect manager().put("/features/pool", `{"name":"Swimming pool"}`).status() == 204
    blank = manager().put("/features/pool", `{"name":" "}`)
    expect blank.status() == 400 and blank.text_at("field") == "name"

    expect ann.get("/features").json_at("items")
      == `[{"key":"drive","name":"A feature"},{"key":"pool","name":"Swimming pool"}]`
    expect ann.get("/applications/1/draft").body == before.body
    expect reported(manager()).is_empty()
  })
}
