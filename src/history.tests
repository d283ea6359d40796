import keys
import server/scenarios
import ./requests { change, keep, refresh }
import ./scenes { with_fence_and_bond }

with scenarios
with Keys, keys.KeyChecks = scenes.test_keys()

test "the list of revisions has each one's action, newest first" {
  with_fence_and_bond(ann => {
    unchanged = change(ann, 1, "PATCH", "conditions/bond", `{}`)
    expect unchanged.int_at("revision") == 2
    expect unchanged.json_at("draft.conditions.1.is_edited") == "false"

    _ = change(ann, 1, "POST", "conditions", `{"title":"Trees","wording":"Plant trees."}`)
    _ = change(ann, 1, "DELETE", "conditions/bond")
    _ = keep(ann, 1, "bond")
    _ = change(ann, 1, "POST", "conditions/fence/adopt")
    _ = refresh(ann, 1)
    _ = change(ann, 1, "POST", "withdrawal")

    listed = ann.get("/applications/1/revisions")
    actions = List.filled_by(listed.int_at("items.size"), at => listed.text_at("items.{at}.action"))
    expect actions == [
      "withdraw",
      "refresh",
      "adopt fence",
      "keep bond",
      "remove bond",
      "add a condition",
      "revise bond",
      "set features",
    ]
  })
}
