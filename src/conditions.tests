const fence = Clause {
  version: 1,
  title: "Fence",
  wording: "Fence the water.",
  position: 10,
  triggers: ["pool", "spa"],
}

expect fence.causes(["spa", "shed", "spa"]) == ["spa"]
expect Clause { ..fence, is_withdrawn: true }.causes(["pool"]).is_empty()

test "a retired clause comes back in its latest version, where the assessor had put it" {
  retired = Condition { ..Condition.standard(fence, ["pool"]), position: 3 }.regenerated(fence, [])
  expect retired.standing == :retired and retired.flag() is none

  back = retired.regenerated(Clause { ..fence, version: 2, wording: "Fence it well." }, ["spa"])
  expect back.wording == "Fence it well." and back.clause_version == 2 and back.position == 3
}

test "an edited clause is flagged only while it has no cause" {
  edited = Condition { ..Condition.standard(fence, ["pool"]), is_edited: true }
  flagged = edited.regenerated(fence, [])
  expect flagged.flag() == :lost_cause
  expect flagged.regenerated(fence, ["spa"]).flag() is none
}

test "a decision to keep lasts until the clause gains a cause and loses it again" {
  var condition = Condition { ..Condition.standard(fence, []), is_edited: true }
  condition.keep()
  expect condition.regenerated(fence, []).flag() is none
  expect condition.regenerated(fence, ["spa"]).regenerated(fence, []).flag() == :lost_cause
}

test "a removed clause is flagged while it has a cause that the assessor didn't waive" {
  var removed = Condition.standard(fence, ["pool"])
  removed.remove()
  expect removed.regenerated(fence, ["pool"]).flag() is none

  with_spa = removed.regenerated(fence, ["pool", "spa"])
  expect with_spa.regenerated(fence, ["pool", "spa"]).flag() == :new_cause
  expect with_spa.regenerated(fence, ["pool"]).flag() is none
  expect removed.regenerated(fence, []).regenerated(fence, ["pool"]).flag() == :new_cause
}
