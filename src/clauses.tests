import keys
import server/scenarios
import ./replies { keys_of, summary_of }
import ./requests { add_assessor, amend, change, lodge_as, manager, publish_clause, put_clause }
import ./scenes { with_fence_and_bond, with_library, withdraw_bond }

with scenarios
with Keys, keys.KeyChecks = scenes.test_keys()

test "only a real change to a clause makes a new version, and the old ones are kept" {
  with_library(() => {
    expect put_clause("fence", 20, "Fence the water.", ["spa", "pool", "spa"]).int_at("version")
      == 1
    expect put_clause("fence", 20, "Fence it well.", ["pool"]).int_at("version") == 2

    ann = add_assessor("ann")
    latest = ann.get("/clauses")
    expect latest.int_at("items.size") == 3
    expect latest.text_at("items.1.clause.wording") == "Fence it well."
    expect ann.get("/clauses/fence/versions").text_at("items.1.clause.wording")
      == "Fence the water."
  })
}

test "a clause can only name features and clauses that exist" {
  with_library(() => {
    misspelled = put_clause("gate", 1, "Latch it.", ["spa", "pol"])
    expect misspelled.status() == 400 and misspelled.text_at("field") == "triggers[1]"
    expect put_clause("gate", 1, "See [[fense]].", []).text_at("code") == "unknown_clause"
    expect put_clause("gate", 1, "See condition 2.", []).contains("[[its-key]]")
    expect put_clause("own-1", 1, "Latch it.", []).text_at("code") == "reserved_key"
    expect manager().get("/clauses").int_at("items.size") == 3
  })
}

test "an assessor reads the library, and can't change it" {
  with_library(() => {
    ann = add_assessor("ann")
    expect ann.get("/features").text_at("items.0.key") == "driveway"
    expect ann.put("/features/shed", `{"name":"Shed"}`).status() == 403
    expect ann.put("/clauses/shed", `{"title":"A","wording":"B","position":1,"triggers":[]}`)
        .status()
      == 403
  })
}

test "a clause whose key reads like a typed number can be referred to" {
  with_library(() => {
    expect put_clause("condition12", 1, "Latch it.", []).status() == 200
    expect put_clause("gate", 2, "See [[condition12]].", []).status() == 200
  })
}

test "a new clause can cite itself, and may come after the assessor's own condition" {
  with_fence_and_bond(ann => {
    added = change(ann, 1, "POST", "conditions", `{"title":"Trees","wording":"Plant trees."}`)
    expect added.text_at("draft.conditions.2.key") == "own-1"
    expect added.int_at("draft.conditions.2.position") == 30

    publish_clause("noise", 40, "This is condition [[noise]].", ["pool"])
    amended = amend(ann, 1, ["pool"])
    expect keys_of(amended) == ["fence", "bond", "own-1", "noise"]
    expect amended.text_at("draft.conditions.3.text") == "This is condition 4."
  })
}

// ## Withdrawing and reinstating

test "correcting a withdrawn clause doesn't reinstate it" {
  with_fence_and_bond(ann => {
    expect put_clause("bond", 20, "Pay.", ["pool"], is_withdrawn: true).int_at("version") == 2
    for _ in 0..2 {
      expect put_clause("bond", 20, "Pay it.", ["pool"]).int_at("version") == 3
    }

    expect ann.get("/clauses/bond/versions").json_at("items.0.clause.is_withdrawn") == "true"
    expect keys_of(lodge_as(ann, "DA-2", ["pool"])) == ["fence"]

    expect put_clause("bond", 20, "Pay it.", ["pool"], is_withdrawn: false).int_at("version") == 4
    expect summary_of(lodge_as(ann, "DA-3", ["pool"]))[1] == "2 bond v4 Pay it. [pool]"
  })
}

test "a null neither reinstates a clause nor passes for leaving the field out" {
  with_fence_and_bond(_ => {
    withdraw_bond()
    body = `{"title":"Bond","wording":"Pay it.","position":20,"triggers":[],"is_withdrawn":null}`
    refused = manager().put("/clauses/bond", body)
    expect refused.status() == 400 and refused.text_at("field") == "is_withdrawn"
  })
}

data Publication { is_reworded: Bool, has_drive: Bool, is_withdrawn: Bool? }
type Publications = List<Publication> where it.size <= 8

test "a clause is withdrawn exactly when the last request to say either way said so" (
  sent: Publications,
) {
  set_time_limit(5m)
  with_fence_and_bond(ann => {
    var latest: Publication? = none, version = 0
    for index, request in sent {
      is_withdrawn = sent[..=index].filter_map(each => each.is_withdrawn).last() else false
      published = Publication { ..request, is_withdrawn }
      if latest != published { version += 1 }
      latest = published

      // The first request makes a new clause.
      triggers: List<Text> = if request.has_drive { ["drive", "pool"] } else { ["pool"] }
      wording = if request.is_reworded { "Lock it." } else { "Latch it." }
      expect put_clause("gate", 30, wording, triggers, request.is_withdrawn).int_at("version")
        == version
      expect keys_of(lodge_as(ann, "DA-1/{index}", ["pool"])).has("gate") == not is_withdrawn
    }
  })
}
