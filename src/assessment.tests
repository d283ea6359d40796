import ./samples { after, amendment, keeping, rewording }

fn Assessment.keys_in_draft(self) -> List<Text> {
  @conditions.keys().filter(key => @is_in_draft(key)).sorted()
}

test "a clause with two causes appears once, and stays until both are gone" {
  var assessment = Assessment {}
  assessment.amend(["pool", "spa"], samples.library)
  expect assessment.keys_in_draft() == ["fence", "filling"]
  assessment.amend(["spa", "driveway"], samples.library)
  expect assessment.keys_in_draft() == ["crossover", "fence"]
  assessment.amend([], samples.library)
  expect assessment.keys_in_draft().is_empty()
}

test "a reworded clause that loses its cause is flagged, and the assessor's own is left alone" {
  assessment = after([
    amendment(["pool"]),
    rewording("fence", "Use glass."),
    :add("Trees", "Keep the red gum.", none),
    amendment([]),
  ])

  expect assessment.keys_in_draft() == ["fence", "own-1"]
  expect assessment.condition("fence").wording == "Use glass."
  expect assessment.condition("fence").flag() == :lost_cause
  expect assessment.condition("own-1").flag() is none
}

test "moving a condition, or sending its words back unchanged, isn't a rewording" {
  change =
    each(Change.revise("fence", Edit { position: 1 }), rewording("fence", "Fence the water."))
  expect after([amendment(["spa"]), change, amendment([])]).keys_in_draft().is_empty()
}

test "a removed clause stays out, and comes back with the assessor's wording" {
  var assessment = after([amendment(["spa"]), rewording("fence", "Use glass."), :remove("fence")])
  assessment.apply(amendment(["spa", "driveway"]))
  expect assessment.keys_in_draft() == ["crossover"]
  expect assessment.apply(rewording("fence", "Use steel.")) fails :not_in_draft

  assessment.apply(keeping("fence"))
  expect assessment.is_in_draft("fence") and assessment.condition("fence").wording == "Use glass."
}

test "a clause that's adopted with no cause outlasts an amendment" {
  assessment = after([:adopt("fence", samples.library["fence"]), amendment(["driveway"])])
  expect assessment.keys_in_draft() == ["crossover", "fence"]
}

test "adopting a clause gives up the assessor's wording" {
  adopt = Change.adopt("fence", samples.library["fence"])
  assessment = after([amendment(["spa"]), rewording("fence", "Use glass."), adopt])
  expect assessment == after([amendment(["spa"])])
}

test "an application has room for 200 conditions of the assessor's own" {
  add = Change.add("Trees", "Keep the red gum.", none)
  var assessment = after(List.filled(200, add))
  expect assessment.condition("own-200").position == 2000
  expect assessment.apply(add) fails :too_many_conditions
  expect assessment.apply(:add("Gate", "See [[own-201]].", none)) fails :too_many_conditions
}

expect after([:remove("fence")]) fails :condition_not_found

const approval = Change.approve(samples.library)

test "a reference to a removed condition stops the approval until it's mended" {
  var assessment = after([amendment(["pool"]), :remove("fence")])
  expect assessment.apply(approval) fails :broken_reference

  assessment.apply(each(keeping("fence"), :remove("filling"), rewording("filling", "Fill it.")))
  assessment.apply(approval)
  expect assessment.status == :approved
}

test "a reference to a retired condition, or to one that never was, stops the approval" {
  own = Change.add("Gate", each("See [[fence]].", "See [[fense]]."), none)
  expect after([amendment(["spa"]), own, amendment([]), approval]) fails :broken_reference
}

test "a flag stops the approval until it's decided" {
  var assessment = after([amendment(["spa"]), rewording("fence", "Use glass."), amendment([])])
  expect assessment.apply(approval) fails :decision_needed

  assessment.apply(each(keeping("fence"), :remove("fence")))
  assessment.apply(approval)
}

test "a clause that was published since the last amendment stops the approval" {
  expect after([:amend(["spa"], Map()), approval]) fails :clause_missing(["fence"])
}

test "a removed clause that's given another of the features as a trigger stops the approval" {
  var library = copy samples.library
  edit crossover = library.get("crossover") else panic("it's a sample")
  crossover.triggers.push("spa")

  var assessment = after([amendment(["driveway", "spa"]), :remove("crossover")])
  expect assessment.apply(:approve(library)) fails :clause_missing(["crossover"])

  assessment.apply(:amend(["driveway", "spa"], library))
  expect assessment.apply(:approve(library)) fails :decision_needed

  assessment.apply(each(keeping("crossover"), :remove("crossover")))
  assessment.apply(:approve(library))
}

test "a closed application doesn't change" {
  expect after([each(approval, :withdraw), amendment(["spa"])]) fails :closed
}

test "inherited conditions of the assessor's own count towards the 200" {
  add = Change.add("Trees", "Keep the red gum.", none)
  var modification = after(List.filled(199, add) + [:remove("own-1"), approval]).for_modification()
  modification.apply(add)
  expect modification.is_in_draft("own-200") and not modification.is_in_draft("own-1")
  expect modification.apply(add) fails :too_many_conditions
}
