import json
import keys
import tasks
import server/scenarios { Reply, TestClient }
import ./draft { LeftOut }
import ./replies { draft_in, expect_refusal, keys_of }
import ./requests {
  add_assessor, amend, amend_at, approve, change, lodge_as, publish_clause, put_clause,
}
import ./scenes { with_fence_and_bond, with_library }

with scenarios
with Keys, keys.KeyChecks = scenes.test_keys()

const fence: Str = "/applications/1/conditions/fence"
const gate: Str = `{"title":"Gate","wording":"Put a gate in the fence of condition [[fence]]."}`

test "an assessor's edits outlast amendments and new versions of the clause" {
  with_library(() => {
    ann = add_assessor("ann")
    _ = lodge_as(ann, "DA-1", ["pool"])
    _ = ann.patch("{fence}?revision=1", `{"wording":"Use glass."}`)
    _ = ann.delete("/applications/1/conditions/filling?revision=2")
    expect ann.post("/applications/1/conditions?revision=3", gate).status() == 201
    publish_clause("fence", 20, "Fence it well.", ["pool", "spa"])

    amended = amend_at(ann, 1, ["pool", "driveway"], revision: 4)
    expect keys_of(amended) == ["crossover", "fence", "own-1"]
    expect amended.text_at("draft.conditions.1.text") == "Use glass."
    expect amended.text_at("draft.conditions.2.text") == "Put a gate in the fence of condition 2."
    expect amended.json_at("draft.decisions_needed") == "[]"

    flagged = amend_at(ann, 1, ["driveway"], revision: 5)
    expect flagged.json_at("draft.decisions_needed")
      == `[{"key":"fence","reason":"lost_cause","causes":[]}]`
    expect ann.post("{fence}/keep?revision=6", "").json_at("draft.decisions_needed") == "[]"
    expect amend_at(ann, 1, [], revision: 7).json_at("draft.decisions_needed") == "[]"
    expect ann.post("{fence}/adopt?revision=8", "").text_at("draft.conditions.0.text")
      == "Fence it well."
  })
}

test "a removed clause with a new cause stays out, and asks for a decision" {
  with_library(() => {
    ann = add_assessor("ann")
    _ = lodge_as(ann, "DA-1", ["spa"])
    _ = ann.delete("{fence}?revision=1")
    amended = amend_at(ann, 1, ["spa", "pool"], revision: 2)
    expect keys_of(amended) == ["filling"]
    expect amended.text_at("draft.decisions_needed.0.reason") == "new_cause"
    expect ann.delete("{fence}?revision=3").json_at("draft.decisions_needed") == "[]"
  })
}

test "a retired clause that's removed stays out when its feature returns, and asks for a decision" {
  with_fence_and_bond(ann => {
    expect draft_in(amend(ann, 1, [])).left_out.map(entry => entry.reason) == [:retired, :retired]
    removed = change(ann, 1, "DELETE", "conditions/bond")
    expect draft_in(removed).left_out[1] is LeftOut { key: "bond", reason: :removed, .. }

    amended = amend(ann, 1, ["pool"])
    expect keys_of(amended) == ["fence"]
    expect amended.json_at("draft.decisions_needed")
      == `[{"key":"bond","reason":"new_cause","causes":["pool"]}]`
    expect_refusal(approve(ann, 1), "decision_needed")

    _ = change(ann, 1, "DELETE", "conditions/bond")
    issued = approve(ann, 1)
    expect issued.status() == 201 and keys_of(issued) == ["fence"]
  })
}

test "a number that would go stale is refused, in a title, a list, brackets or after a thin space" {
  with_library(() => {
    ann = add_assessor("ann")
    _ = lodge_as(ann, "DA-1", ["driveway", "spa"])
    statuses = [
      ("Gate for condition 2", "Latch it."),
      ("Gate", "Meet conditions [[crossover]] and 2."),
      ("Gate", "Meet condition (2)."),
      ("Gate", "Meet condition\u{202f}2."),
    ].map(((title, wording)) => {
      body = json.object().put("title", title).put("wording", wording).finish()
      change(ann, 1, "POST", "conditions", body).status()
    })

    expect statuses == [400, 400, 400, 400]
  })
}

test "of several changes to one revision at once, one is saved and the others are told" {
  with_library(() => {
    ann = add_assessor("ann")
    _ = lodge_as(ann, "DA-1", ["spa"])
    replies = tasks.map_index(4, index => {
      if index == 0 { return amend_at(ann, 1, [], revision: 1) }
      ann.patch("{fence}?revision=1", json.object().put("wording", "Try {index}.").finish())
    })

    expect replies.map(reply => reply.status()).sorted() == [200, 409, 409, 409]
    saved = replies.first_where(reply => reply.status() == 200)
    expect saved?.body == ann.get("/applications/1/draft").body
  })
}

test "assessors who work at the same time are all served, and each keeps their own words" {
  with_library(() => {
    assessors = ["ann", "bo", "cy"].map(name => add_assessor(name))
    for index, assessor in assessors { _ = lodge_as(assessor, "DA-{index}", ["pool"]) }

    replies = tasks.map_index(4, index => {
      assessor = assessors.get(index) else return put_clause("fence", 20, "New.", ["pool"])
      path = "/applications/{index + 1}"
      words = json.object().put("wording", "Try {index}.").finish()
      _ = assessor.patch("{path}/conditions/fence?revision=1", words)
      _ = assessor.post("{path}/amendments?revision=2", `{"features":["pool","driveway"]}`)
      assessor.post("{path}/approval?revision=3", "")
    })

    expect replies.map(reply => reply.status()) == [201, 201, 201, 200]
    for index, reply in replies[..3] {
      expect keys_of(reply) == ["crossover", "fence", "filling"]
      expect reply.text_at("draft.conditions.1.text") == "Try {index}."
    }
  })
}

test "a retry doesn't add a condition twice, even if the database's reply is lost" {
  set_time_limit(120s)
  with_library(() => {
    ann = add_assessor("ann")
    _ = lodge_as(ann, "DA-1", ["spa"])
    retrying = ann.with_header("idempotency-key", "k")
    _ = simulate(
      only: [:lost_reply],
      () => retrying.post("/applications/1/conditions?revision=1", gate),
    )
    expect retrying.post("/applications/1/conditions?revision=1", gate).status() == 201
    expect keys_of(ann.get("/applications/1/draft")) == ["fence", "own-1"]
  })
}

fn add_at(assessor: TestClient, revision: Int, position: Int?) -> Reply {
  var body = json.object().put("title", "Trees").put("wording", "Keep them.")
  if position is some(chosen) { body = body.put("position", chosen) }
  assessor.post("/applications/1/conditions?revision={revision}", body.finish())
}

fn move_to(assessor: TestClient, key: Str, revision: Int, position: Int) -> Reply {
  body = json.object().put("wording", "Prune them.").put("position", position)
  assessor.patch("/applications/1/conditions/{key}?revision={revision}", body.finish())
}

test "a position that was chosen past the limit can be sent back, and no other can" {
  with_library(() => {
    ann = add_assessor("ann")
    _ = lodge_as(ann, "DA-1", [])
    _ = add_at(ann, 1, 1_000_000_000)
    expect add_at(ann, 2, none).int_at("draft.conditions.1.position") == 1_000_000_010

    expect move_to(ann, "own-2", 3, 1_000_000_010).status() == 200
    expect move_to(ann, "own-2", 4, 1_000_000_011).status() == 400
    expect move_to(ann, "own-1", 4, 1_000_000_010).status() == 400
  })
}

test "a position past the limit gets the same refusal in a PATCH as in a new condition" {
  with_fence_and_bond(ann => {
    position = each(-1, 1_000_000_001)
    refused = move_to(ann, "bond", 1, position)
    expect refused.status() == 400 and refused.body == add_at(ann, 1, position).body
  })
}

test "each condition can be sent back as it's shown, but not moved past the limit" {
  set_time_limit(120s)
  with_library(() => {
    (ann, bo, limit) = (add_assessor("ann"), add_assessor("bo"), 1_000_000_000)
    for reference in ["DA-1", "DA-2"] { _ = lodge_as(ann, reference, ["pool"]) }
    _ = add_at(ann, 1, limit - each(0, 9, 10))
    _ = add_at(ann, 2, none)
    shown = add_at(ann, 3, none)
    positions = List.filled_by(5, index => shown.int_at("draft.conditions.{index}.position"))

    for index, key in keys_of(shown) {
      (revision, own) = (4 + index, positions[index])
      for other in positions + [-1, limit + 1, own + limit + 1] {
        if other == own or 0 <= other <= limit { continue }
        refused = move_to(ann, key, revision, other)
        expect refused.status() == 400 and refused.text_at("field") == "position"
      }

      body = json.object()
        .put("title", shown.text_at("draft.conditions.{index}.title"))
        .put("wording", shown.text_at("draft.conditions.{index}.wording"))
        .put("position", own)
        .finish()

      path = "conditions/{key}?revision={revision}"
      expect ann.patch("/applications/1/{path}", body).json_at("draft.conditions")
        == shown.json_at("draft.conditions")

      // It's no use in another application, and another assessor can't tell that they guessed it.
      if own > limit {
        expect ann.patch("/applications/2/{path}", body).status() == 400
        expect move_to(bo, key, revision + 1, own).body == move_to(bo, key, revision + 1, -1).body
      }
    }

    expect add_at(ann, 9, positions[4]).status() == 400
    expect move_to(ann, "own-3", 9, limit).status() == 200
    expect move_to(ann, "own-3", 10, positions[4]).status() == 400
  })
}
