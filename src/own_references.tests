// References to the assessor's own conditions, whose keys the server chooses.
import json
import keys
import sql
import server/scenarios { Reply, TestClient }
import ./replies { named_in }
import ./requests { add_assessor, change, manager, modify_as, revision_of }
import ./scenes { with_approval, with_fence_and_bond, with_rows_before }

with scenarios
with Keys, keys.KeyChecks = scenes.test_keys()

fn words(wording: Str) -> Text {
  json.object().put("title", "Own").put("wording", wording).finish()
}

fn add(assessor: TestClient, wording: Str, id: Int = 1) -> Reply {
  change(assessor, id, "POST", "conditions", words(wording))
}

fn reword(assessor: TestClient, key: Str, wording: Str) -> Reply {
  change(assessor, 1, "PATCH", "conditions/{key}", words(wording))
}

fn expect_unknown(reply: Reply, unknown: [Text]) {
  expect reply.status() == 400
  expect reply.text_at("code") == "unknown_condition" and named_in(reply) == unknown
}

test "a wording can't refer to a key that's yet to be given out" {
  with_fence_and_bond(ann => {
    expect_unknown(add(ann, "Meet condition [[own-2]]."), ["own-2"])
    expect_unknown(add(ann, "Meet condition [[own-1]]."), ["own-1"])
    expect revision_of(1) == 1

    expect add(ann, "Plant trees.").text_at("draft.conditions.2.key") == "own-1"
    _ = change(ann, 1, "DELETE", "conditions/own-1")
    added = add(ann, "Meet conditions [[own-1]] and [[noise]].")
    expect added.json_at("draft.broken_references")
      == `[{"key":"own-2","missing":["own-1","noise"]}]`

    expect_unknown(reword(ann, "fence", "See condition [[own-3]]."), ["own-3"])
    expect reword(add_assessor("bob"), "fence", "See condition [[own-3]].").status() == 404
    expect reword(ann, "fence", "See condition [[own-2]].").text_at("draft.conditions.0.text")
      == "See condition 3."
  })
}

test "a wording can refer to an inherited condition, and its refusal names each unknown key" {
  with_approval(ann => {
    _ = modify_as(ann, 1, "DA-1/A", ["pool"])
    mistyped = "See [[own-x]], [[own-1]], [[own-01]], [[owner]], [[own-]] and [[own-x]]."
    expect_unknown(add(ann, mistyped, id: 2), ["own-", "own-01", "own-x"])
    expect add(ann, "See [[own-1]].", id: 2).text_at("draft.conditions.3.text") == "See 3."
  })
}

test "unknown_condition comes after an edit's other refusals" {
  with_fence_and_bond(ann => {
    mistyped = "See [[own-9]]."
    stale = ann.post("/applications/1/conditions?revision=2", words(mistyped))
    expect stale.text_at("code") == "stale_revision"
    expect reword(ann, "own-9", mistyped).status() == 404

    _ = change(ann, 1, "DELETE", "conditions/bond")
    expect reword(ann, "bond", mistyped).text_at("code") == "not_in_draft"
    _ = change(ann, 1, "POST", "withdrawal")
    expect add(ann, mistyped).text_at("code") == "closed"
  })
}

const saved_with_unknown_key: Sql = """
  insert into application (reference, site, assessor_id, revision) values ('DA-1', 'A site', 1, 1);
  insert into condition
  values (1, 'own-1', 'Own', 'See [[own-2]].', 10, null, true, 'kept', array[]::text[], array[]::text[]);
  insert into revision (application_id, revision, action, author_id, draft)
  values (1, 1, 'add a condition', 1, jsonb_build_object('status', 'open'))
  """

test "a wording that's already saved is only checked if it's sent again" {
  with_rows_before(:reference_has_one_spelling, [saved_with_unknown_key], () => {
    moved = change(manager(), 1, "PATCH", "conditions/own-1", `{"title":"Gate","position":5}`)
    expect moved.text_at("draft.conditions.0.text") == "See [missing: own-2]."
    expect_unknown(reword(manager(), "own-1", "See [[own-2]]."), ["own-2"])
    expect add(manager(), "Plant trees.").text_at("draft.conditions.0.text") == "See 2."
  })
}
