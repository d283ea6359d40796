// The causes that a keep gives a condition, when its clause has changed since the last amendment.
import keys
import server/scenarios { Reply, TestClient }
import ./replies { keys_of, summary_of }
import ./requests { amend, approve, change, keep, modify_as, publish_clause }
import ./scenes { with_fence_and_bond, withdraw_bond }

with scenarios
with Keys, keys.KeyChecks = scenes.test_keys()

fn expect_both_retired(reply: Reply) {
  expect keys_of(reply).is_empty() and reply.json_at("draft.decisions_needed") == "[]"
  for index in 0..2 {
    expect reply.text_at("draft.left_out.{index}.reason") == "retired"
  }
}

test "a retired clause that's kept while a feature calls for it goes when that feature does" {
  with_fence_and_bond(ann => {
    withdraw_bond()
    expect keys_of(amend(ann, 1, ["pool"])) == ["fence"]
    publish_clause("bond", 20, "Pay $900.", ["pool"], is_withdrawn: false)
    expect approve(ann, 1).text_at("code") == "clause_missing"

    expect summary_of(keep(ann, 1, "bond"))[1] == "2 bond v1 Pay. [pool]"
    expect_both_retired(amend(ann, 1, []))
  })
}

test "a clause that was kept with a cause is retired by a modification that drops the cause" {
  with_fence_and_bond(ann => {
    _ = amend(ann, 1, ["drive"])
    publish_clause("bond", 20, "Pay.", ["pool", "drive"])
    expect summary_of(keep(ann, 1, "bond")) == ["1 bond v1 Pay. [drive]"]
    expect approve(ann, 1).status() == 201

    modified = modify_as(ann, 1, "DA-1/A", [])
    expect_both_retired(modified)
    expect modified.json_at("draft.changes") == `[{"key":"bond","kind":"deleted","from":1}]`
  })
}

test "a clause that's kept when no feature calls for it stays, until it gains a cause and loses it" {
  with_fence_and_bond(ann => {
    if each(true, false) { _ = change(ann, 1, "DELETE", "conditions/bond") }
    publish_clause("bond", 20, "Pay.", ["drive"])
    expect summary_of(keep(ann, 1, "bond"))[1] == "2 bond v1 Pay. []"
    expect summary_of(amend(ann, 1, ["pool"]))[1] == "2 bond v1 Pay. []"

    expect summary_of(amend(ann, 1, ["drive"])) == ["1 bond v1 Pay. [drive]"]
    last = amend(ann, 1, ["pool"])
    expect keys_of(last) == ["fence"] and last.text_at("draft.left_out.0.reason") == "retired"
  })
}
