import ./assessment { Edit }
import ./samples { after, amendment, rewording }

test "a new clause renumbers those after it, and the references to them" {
  own = assessment.Change.add("Gate", "Conditions [[fence]] and [[filling]] apply.", none)
  previous = after([amendment(["pool"]), own])
  draft = Draft(after([amendment(["pool"]), own, amendment(["pool", "driveway"])]), previous)

  expect draft.conditions.map(line => "{line.number}. {line.text}") == [
    "1. Seal the crossover.",
    "2. Fence the water.",
    "3. Meet condition 2 before filling.",
    "4. Conditions 2 and 3 apply.",
  ]

  expect draft.moves.first_items(2)
    == [Move { key: "crossover", from: none, to: 1 }, Move { key: "fence", from: 1, to: 2 }]
}

test "a reference to a removed condition never shows another's number" {
  draft = Draft(after([amendment(["pool"]), :remove("fence")]), after([amendment(["pool"])]))
  expect draft.conditions.map(line => line.text)
    == ["Meet condition [missing: fence] before filling."]
  expect draft.broken_references == [BrokenReferences { key: "filling", missing: ["fence"] }]
  expect draft.left_out is [LeftOut { key: "fence", reason: :removed, .. }]
  expect draft.moves.has(Move { key: "fence", from: 1, to: none })
}

test "conditions at the same position are ordered by key" {
  current = after([
    amendment(["spa"]),
    amendment(["spa", "driveway"]),
    :revise("fence", Edit { position: 10 }),
  ])
  draft = Draft(current, current)
  expect draft.conditions.map(line => line.key) == ["crossover", "fence"] and draft.moves.is_empty()
}

test "a draft lists the decisions that it's waiting for" {
  current = after([amendment(["spa"]), rewording("fence", "Use glass."), amendment([])])
  expect Draft(current, current).decisions_needed
    == [Decision { key: "fence", reason: :lost_cause, causes: [] }]
}

expect Draft(Assessment {}, Assessment {}).conditions.is_empty()
