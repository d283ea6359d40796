import json
import keys
import tasks
import server/scenarios
import ./replies { keys_of }
import ./requests { add_assessor, amend_at, lodge_as, manager, publish_clause }
import ./scenes { with_library }

with scenarios
with Keys, keys.KeyChecks = scenes.test_keys()

test "an approval waits for a broken reference to be mended, and then never changes" {
  with_library(() => {
    ann = add_assessor("ann")
    _ = lodge_as(ann, "DA-1", ["pool"])
    _ = ann.delete("/applications/1/conditions/fence?revision=1")
    expect ann.post("/applications/1/approval?revision=2", "").text_at("code") == "broken_reference"
    expect ann.get("/applications/1/approval").status() == 404

    _ = ann.post("/applications/1/conditions/fence/keep?revision=2", "")
    issued = ann.post("/applications/1/approval?revision=3", "")
    expect issued.status() == 201 and keys_of(issued) == ["fence", "filling"]

    publish_clause("fence", 99, "Fence it well.", ["spa"])
    expect amend_at(ann, 1, [], revision: 4).text_at("code") == "closed"
    expect ann.post("/applications/1/withdrawal?revision=4", "").text_at("code") == "closed"
    expect manager().get("/applications/1/approval").body == issued.body
  })
}

test "rewording a condition from the draft's text doesn't hide its broken reference" {
  with_library(() => {
    ann = add_assessor("ann")
    _ = lodge_as(ann, "DA-1", ["pool"])
    broken = ann.delete("/applications/1/conditions/fence?revision=1")

    wording = broken.text_at("draft.conditions.0.text") + " Use tank water."
    body = json.object().put("wording", wording).finish()
    expect ann.patch("/applications/1/conditions/filling?revision=2", body).status() == 400
    expect ann.post("/applications/1/approval?revision=2", "").text_at("code") == "broken_reference"
  })
}

test "a withdrawn application can't be approved" {
  with_library(() => {
    ann = add_assessor("ann")
    _ = lodge_as(ann, "DA-1", ["pool"])
    expect ann.post("/applications/1/withdrawal?revision=1", "").status() == 200
    expect ann.post("/applications/1/approval?revision=2", "").text_at("code") == "closed"
    expect ann.get("/applications/1/approval").status() == 404
  })
}

test "an approval and a removal at the same time aren't both saved" {
  with_library(() => {
    ann = add_assessor("ann")
    _ = lodge_as(ann, "DA-1", ["pool"])
    approver = each(0, 1)
    replies = tasks.map_index(2, index => {
      if index == approver { return ann.post("/applications/1/approval?revision=1", "") }
      ann.delete("/applications/1/conditions/fence?revision=1")
    })

    expect replies.count(reply => reply.status() == 409) == 1
    latest = ann.get("/applications/1/draft")
    expect keys_of(latest).has("fence") == (latest.text_at("draft.status") == "approved")
  })
}
