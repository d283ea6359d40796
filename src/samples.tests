// A small library of clauses for the tests.
import ./assessment { Library }
import ./conditions { Clause }

fn clause(position: Int, wording: Str, take triggers: List<Text>) -> Clause {
  Clause { version: 1, title: "Standard", wording, position, triggers }
}

pub const library: Library = Map<Text, Clause>.of_pairs([
  ("crossover", clause(10, "Seal the crossover.", ["driveway"])),
  ("fence", clause(20, "Fence the water.", ["pool", "spa"])),
  ("filling", clause(30, "Meet condition [[fence]] before filling.", ["pool"])),
])
