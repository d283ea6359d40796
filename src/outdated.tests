import keys
import server/scenarios { TestClient }
import ./replies { keys_of, reported }
import ./requests { add_assessor, amend_at, lodge_as, manager, publish_clause }
import ./scenes { with_library }

with scenarios
with Keys, keys.KeyChecks = scenes.test_keys()

test "the report of outdated clauses has the open applications whose drafts have an old version" {
  with_library(() => {
    (ann, bo) = (add_assessor("ann"), add_assessor("bo"))
    for reference in ["plain", "reworded", "removed", "approved", "withdrawn"] {
      _ = lodge_as(ann, reference, ["spa"])
    }

    _ = ann.patch("/applications/2/conditions/fence?revision=1", `{"wording":"Use glass."}`)
    _ = ann.delete("/applications/3/conditions/fence?revision=1")
    _ = ann.post("/applications/4/approval?revision=1", "")
    _ = ann.post("/applications/5/withdrawal?revision=1", "")
    _ = lodge_as(bo, "bo's", ["pool"])
    expect reported(manager()).is_empty()

    publish_clause("fence", 20, "Fence it well.", ["pool", "spa"])
    _ = lodge_as(ann, "later", ["spa"])
    expect reported(manager()) == ["plain fence", "reworded fence", "bo's fence"]
    expect reported(manager(), "?clause=filling").is_empty()
    expect reported(bo) == ["bo's fence"]

    next = manager().get("/outdated-clauses?limit=2").text_at("next")
    expect reported(manager(), "?after={next}") == ["bo's fence"]

    _ = ann.post("/applications/1/conditions/fence/adopt?revision=1", "")
    expect reported(ann) == ["reworded fence"]
  })
}

test "a withdrawn clause is reported until the next amendment retires it" {
  with_library(() => {
    ann = add_assessor("ann")
    _ = lodge_as(ann, "DA-1", ["spa"])
    publish_clause("fence", 1, "Void.", ["spa"], is_withdrawn: true)
    expect manager().get("/outdated-clauses").json_at("items.0.is_withdrawn") == "true"

    adoption = ann.post("/applications/1/conditions/fence/adopt?revision=1", "")
    expect adoption.text_at("code") == "clause_withdrawn"
    expect keys_of(amend_at(ann, 1, ["spa"], revision: 1)).is_empty()
      and reported(manager()).is_empty()
  })
}

test "bringing a clause up to date doesn't save it from being retired" {
  with_library(() => {
    ann = add_assessor("ann")
    _ = lodge_as(ann, "DA-1", ["pool"])
    publish_clause("filling", 30, "Fill the spa by hand.", ["spa"])
    expect reported(ann) == ["DA-1 filling"]

    adopted = ann.post("/applications/1/conditions/filling/adopt?revision=1", "")
    expect keys_of(amend_at(ann, 1, [], revision: 2)) == []
    expect adopted.json_at("draft.decisions_needed")
      == `[{"key":"filling","reason":"lost_cause","causes":[]}]`
  })
}
