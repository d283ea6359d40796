// A small library of clauses for the tests.
import ./assessment { Assessment, Change, Edit, Library }
import ./conditions { Clause }

fn clause(position: Int, wording: Str, take triggers: List<Text>) -> Clause {
  Clause { version: 1, title: "Standard", wording, position, triggers }
}

pub const library: Library = Map<Text, Clause>.of_pairs([
  ("crossover", clause(10, "Seal the crossover.", ["driveway"])),
  ("fence", clause(20, "Fence the water.", ["pool", "spa"])),
  ("filling", clause(30, "Meet condition [[fence]] before filling.", ["pool"])),
])

pub fn amendment(take features: List<Text>) -> Change { :amend(features, library) }

pub fn rewording(key: Str, wording: Str) -> Change { :revise(key, Edit { wording }) }

pub fn keeping(key: Str) -> Change { :keep(key, library.get(key), even_if_withdrawn: false) }

pub fn after(changes: [Change]) -> Assessment {
  var assessment = Assessment {}
  for change in changes { assessment.apply(change) }
  assessment
}
