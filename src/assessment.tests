import ./samples

fn Assessment.keys_in_draft(self) -> List<Text> {
  @conditions.keys().filter(key => @is_in_draft(key)).sorted()
}

test "a clause with two causes appears once, and stays until both are gone" {
  var assessment = Assessment {}
  assessment.amend(["pool", "spa"], samples.library)
  expect assessment.keys_in_draft() == ["fence", "filling"]
  assessment.amend(["spa", "driveway"], samples.library)
  expect assessment.keys_in_draft() == ["crossover", "fence"]
  assessment.amend([], samples.library)
  expect assessment.keys_in_draft().is_empty()
}
