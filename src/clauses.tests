import keys
import server/scenarios
import ./scenes { add_assessor, manager, publish_clause, with_library }

with scenarios
with Keys, keys.KeyChecks = scenes.test_keys()

test "only a real change to a clause makes a new version, and the old ones are kept" {
  with_library(() => {
    expect publish_clause("fence", 20, "Fence the water.", ["spa", "pool", "spa"]).int_at("version")
      == 1
    expect publish_clause("fence", 20, "Fence it well.", ["pool"]).int_at("version") == 2

    ann = add_assessor("ann")
    latest = ann.get("/clauses")
    expect latest.int_at("items.size") == 3
    expect latest.text_at("items.1.clause.wording") == "Fence it well."
    expect ann.get("/clauses/fence/versions").text_at("items.1.clause.wording")
      == "Fence the water."
  })
}

test "a clause can only name features and clauses that exist" {
  with_library(() => {
    misspelled = publish_clause("gate", 1, "Latch it.", ["spa", "pol"])
    expect misspelled.status() == 400 and misspelled.text_at("field") == "triggers[1]"
    expect publish_clause("gate", 1, "See [[fense]].", []).text_at("code") == "unknown_clause"
    expect publish_clause("gate", 1, "See condition 2.", []).contains("[[its-key]]")
    expect publish_clause("own-1", 1, "Latch it.", []).text_at("code") == "reserved_key"
    expect manager().get("/clauses").int_at("items.size") == 3
  })
}

test "an assessor reads the library, and can't change it" {
  with_library(() => {
    ann = add_assessor("ann")
    expect ann.get("/features").text_at("items.0.key") == "driveway"
    expect ann.put("/features/shed", `{"name":"Shed"}`).status() == 403
    expect ann.put("/clauses/shed", `{"title":"A","wording":"B","position":1,"triggers":[]}`)
        .status()
      == 403
  })
}

test "a clause whose key reads like a typed number can be referred to" {
  with_library(() => {
    expect publish_clause("condition12", 1, "Latch it.", []).status() == 200
    expect publish_clause("gate", 2, "See [[condition12]].", []).status() == 200
  })
}
