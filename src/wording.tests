expect references("See [[fence]], [[gate-2]] and [[fence]].") == ["fence", "gate-2"]
expect references("[see [[fence]]] in AS 1926 [2012], and condition [[=4]]") == ["fence"]

test "a reference becomes a number, or is marked as missing" {
  numbers = Map<Text, Int>.of_pairs([("fence", 12)])
  expect render("conditions [[fence]] and [[gate]]", numbers) == "conditions 12 and [missing: gate]"
  expect render("condition [[=4]] of permit 88", numbers) == "condition 4 of permit 88"
}

test "a mistyped reference is refused, and not taken for plain words" {
  text = each(
    "[[fence",
    "[[fence]",
    "[fence]]",
    "[[]]",
    "[[Fence]]",
    "[[ a ]]",
    "[[[a]]",
    "[[4]]",
    "[[=]]",
  )
  expect Wording.of("See {text}.") is none
}

test "a condition's number can't be typed in" {
  text = each(
    "condition 3",
    "Conditions\n3 and 4",
    "condition no. 3",
    "CONDITION #3",
    "condition\u{a0}3",
  )
  expect Wording.of("See {text}.") is none
}

test "a number that isn't a condition's can be typed in" {
  text = each(
    "Keep it in good condition. 2 gates.",
    "Air conditioning 2 m away.",
    "condition [[=3]]",
    "Keep it in good condition (2 coats).",
    "On these conditions: 1. Fence it.",
    "Meet condition [[fence]], 14 days before filling.",
    "Raise the fence of condition [[fence]] to 1.2 m.",
    "Meet conditions [[fence]] and [[gate]] within 14 days.",
    "Meet condition [[fence]](2).",
  )
  expect Wording.of(text) is not none
}

expect Wording.of(" \n") is none and Wording.of("a\u{0}") is none
expect Wording.of("a".repeat(8000)) is not none and Wording.of("a".repeat(8001)) is none
expect Title.of("Like [[fence]]") is none and Title.of("Gate [see [condition 3]]") is none

table Token | text: Str {
  open      | "[["
  close     | "]]"
  left      | "["
  right     | "]"
  a         | "a"
  accent    | "é "
  to_a      | "[[a]]"
  to_aa     | "[[aa]]"
}

test "in an accepted wording, every bracketed key is found and numbered" (tokens: List<Token>) {
  text = tokens.map(token => token.text).join("")
  if Wording.of(text) is none { return }
  for key in ["a", "aa"] {
    expect references(text).has(key) == text.contains("[[{key}]]")
  }

  var numbers = Map<Text, Int>(), expected = copy text
  for key in references(text) {
    numbers[key] = key.size
    expected = expected.replace("[[{key}]]", "{key.size}")
  }

  expect render(text, numbers) == expected and not expected.contains("[[")
}

// These are the parts of a key that one of a wording's rules could mistake for something else.
table KeyPart | text: Str {
  condition   | "condition"
  missing     | "missing"
  plural      | "s"
  label       | "no"
  hyphen      | "-"
  digit       | "3"
}

test "any key can be referred to" (first: KeyPart, second: KeyPart, rest: List<KeyPart>) {
  key = ([first, second] + rest.first_items(2)).map(part => part.text).join("")
  if Key.of(key) is none { return }
  expect Wording.of("See condition [[{key}]].") is not none
}

// ## The ways that people cite conditions

table Gap   | text: Str {
  space     | " "
  line      | " \r\n"
  no_break  | "\u{a0}"
  narrow    | "\u{202f}"
  invisible | "\u{200b} \u{200e}"
}

table Noun | text: Str            | is_plural: Bool {
  one      | "Condition"          | false
  broken   | "condi\u{ad}tion"    | false
  numbered | "condition No."      | false
  several  | "CONDITIONS"         | true
  either   | "condition(s)"       | true
  listed   | "conditions numbers" | true
}

// After a single "condition", only some of these can lead to a second one.
table Joiner | text: Str | needs_plural: Bool {
  both       | " and"    | false
  either     | " or"     | false
  any_of     | " and/or" | false
  ampersand  | " &"      | false
  comma      | ","       | true
  last       | ", and"   | true
  up_to      | " to"     | true
  dash       | " –"      | true
}

table Cited  | text: Str     | is_typed: Bool {
  key        | "[[fence]]"   | false
  fixed      | "[[=3]]"      | false
  key_inside | "([[fence]])" | false
  typed      | "3"           | true
  hashed     | "#3"          | true
  signed     | "№ 3"         | true
  inside     | "(12)"        | true
}

test "a citation is refused exactly when one of its numbers is typed" (
  noun: Noun,
  gap: Gap,
  first: Cited,
  others: List<(Joiner, Cited)>,
) {
  var text = "Meet {noun.text} {first.text}", is_typed = first.is_typed
  for (joiner, cited) in others.first_items(3) {
    if joiner.needs_plural and not noun.is_plural { continue }
    text.add("{joiner.text} {cited.text}")
    is_typed = is_typed or cited.is_typed
  }

  text = text.replace(" ", gap.text)
  expect (Wording.of(text) is none) == is_typed
  expect Title.of(text) is none
}
