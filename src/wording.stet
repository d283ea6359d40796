// The words of a clause or a condition, and the references in them. A reference is the other
// condition's key in double brackets, as in "the fence in condition [[pool-fence]]". It only
// becomes a number when a draft is made, so renumbering never has to change what someone wrote.
part proofs/wording

import unicode

pub type Key = Text
  where is_key(it),
    "must be up to 40 lower-case letters, digits and hyphens, and begin with a letter"

pub type Title = Text
  where it.size <= 200 and is_prose(it) and not it.contains("[["),
    "must be 1 to 200 bytes of printable text, with no references",
    not has_missing_mark(it) and not has_typed_number(it), "can't refer to a condition"

pub type Wording = Text
  where it.size <= 8000 and is_prose(it), "must be 1 to 8000 bytes of printable text",
    is_well_formed(it), "may only have double brackets as in [[pool-fence]] or [[=4]]",
    not has_missing_mark(it),
    "must refer to a condition as [[its-key]], and not as [missing: its-key]",
    not has_typed_number(it),
    "must refer to a condition as [[its-key]], or write a number that never changes as [[=4]]"

pub fn is_key(text: Str) -> Bool {
  text.size <= 40
    and text.get(0) is some('a'..='z')
    and text.bytes.all(byte => byte is 'a'..='z' | '0'..='9' | '-')
}

pub fn is_prose(text: Str) -> Bool {
  not text.is_blank() and text.bytes.all(byte => byte >= ' ' or byte is '\n' | '\r' | '\t')
}

// A draft's text has this for a broken reference. Copied from there, it would pass for plain words.
fn has_missing_mark(text: Str) -> Bool { text.contains("[missing: ") }

// ## Typed numbers

// "condition 3" would go stale when the draft is renumbered. That's easily written by copying a
// draft's text.
fn has_typed_number(text: Str) -> Bool {
  outline(text).split_text("condition").list()[1..].any(after => {
    if after_any(after, ["s", "(s)"]) is some(rest) {
      return lists_typed_number(rest, list_joiners)
    }

    lists_typed_number(after.trim_start(), pair_joiners)
  })
}

// The first match is taken, so "nos" has to come before "no", and "and/or" before "and".
const labels: List<Text> = ["#", "№", "numbers", "number", "nos.", "nos", "no.", "no"]
const pair_joiners: List<Text> = ["and/or", "and", "or", "&"]

// These only follow "conditions", since "condition [[fence]], 14 days before" cites just one.
const list_joiners: List<Text> =
  pair_joiners + [", and", ", or", ",", "to", "through", "-", "–", "/"]

// Reads along a list such as "[[]], [[]] and 3", in an outline.
fn lists_typed_number(list: Str, joiners: [Text]) -> Bool {
  var rest = list
  loop {
    while after_any(rest, labels) is some(after) { rest = after }
    if begins_with_number(rest) { return true }
    rest = after_any(rest, ["[[]]", "([[]])"]) else return false
    rest = after_any(rest, joiners) else return false
  }
}

// "(3)" counts, but not "(3 coats)".
fn begins_with_number(text: Str) -> Bool {
  inside = text.strip_prefix("(") else return text.get(0) is some('0'..='9')
  inside.cut(')').0.to_u64() is not none
}

// Returns what follows the first of these that the text begins with, after any spaces.
fn after_any(text: Str, prefixes: [Text]) -> Str? {
  from text

  prefix = try prefixes.first_where(each => text.starts_with(each))
  text.trim_prefix(prefix).trim_start()
}

// Returns the text in lower case, with plain single spaces, no invisible characters, and nothing
// inside its double brackets.
fn outline(text: Str) -> Text {
  var outlined = ""
  for piece in pieces(text) {
    if piece is :words(words) | :malformed(words) {
      for char in words.chars {
        if not unicode.is_default_ignorable(char) { outlined.push_char(char.lower_ascii()) }
      }
    } else {
      outlined.add("[[]]")
    }
  }

  unicode.words(outlined).join(" ")
}

// ## References

type Piece = words(Text) | reference(Text) | fixed_number(Text) | malformed(Text)

// The piece as the assessor wrote it.
spec fn Piece.source(self) -> [u8] {
  match self {
    :words(text) | :malformed(text) => text
    :reference(key) => "[[" + key + "]]"
    :fixed_number(digits) => "[[=" + digits + "]]"
  }
}

// The piece as the applicant reads it.
spec fn Piece.shown(self, numbers: Map<Text, Int>) -> [u8] {
  match self {
    :words(text) | :fixed_number(text) | :malformed(text) => text
    :reference(key) if numbers.get(key) is some(number) => signed_decimal(number)
    :reference(key) => "[missing: " + key + "]"
  }
}

spec fn Piece.is_as_labelled(self) -> Bool {
  match self {
    :words(text) => not text.contains("]]")
    :reference(key) => is_key(key)
    :fixed_number(digits) => digits.to_u64() is not none
    :malformed(_) => true
  }
}

fn pieces(text: Str) -> List<Piece> {
  // Nothing that was written is lost, repeated or moved.
  claim result.flat_map(piece => piece.source()) == text

  // No reference is taken for plain words.
  claim every key: Text {
    if cites(text, key) { has_found(result, key) }
  }

  // Nor is a second reference to the same key, since plain words have no closing brackets.
  claim every piece in result { piece.is_as_labelled() }

  var found = List<Piece>()
  parts = text.split_text("[[")
  proof parts_spell_text(text)
  for index, part in parts {
    invariant found.flat_map(piece => piece.source()) == rejoined(parts[..index])
    invariant every piece in found { piece.is_as_labelled() }
    invariant every key: Text {
      every earlier in 1..index {
        if is_key(key) and may_open(parts[earlier], key) { has_found(found, key) }
      }
    }

    if index == 0 {
      found.push(outside_brackets(part))
    } else if part.cut_text("]]") is (inside, some(after)) {
      found.push(inside_brackets(inside))
      found.push(outside_brackets(after))
    } else {
      found.push(:malformed("[[{part}"))
    }
  }

  prove every key: Text {
    if cites(text, key) { has_found(found, key) }
  } by {
    written_key_opens_part(text, key)
  }

  found
}

// A text that has a malformed piece is refused before it's saved.
spec fn has_found(found: [Piece], key: Text) -> Bool {
  found.has(:reference(key)) or any piece in found { piece is :malformed(_) }
}

fn outside_brackets(text: Str) -> Piece {
  if text.contains("]]") { :malformed(text) } else { :words(text) }
}

fn inside_brackets(text: Str) -> Piece {
  if is_key(text) { return :reference(text) }
  if text.strip_prefix("=") is some(digits) and digits.to_u64() is not none {
    return :fixed_number(digits)
  }

  :malformed("[[{text}]]")
}

pub fn is_well_formed(text: Str) -> Bool { pieces(text).all(piece => piece is not :malformed(_)) }

// What it means to refer to a condition, without any of the code that reads a wording.
pub spec fn cites(text: Str, key: Text) -> Bool { is_key(key) and text.contains("[[" + key + "]]") }

// Returns the keys that the text refers to, once each, in the order that they first appear.
pub fn references(text: Str) -> List<Text> {
  claim every key: Text { result.has(key) == pieces(text).has(:reference(key)) }
  claim every key in result { cites(text, key) } by {
    piece_is_in_text(pieces(text), :reference(key))
  }

  claim if is_well_formed(text) {
    every key: Text { not cites(text, key) or result.has(key) }
  }

  var keys = Set<Text>()
  found = pieces(text)
  for index, piece in found {
    invariant every key: Text { keys.has(key) == found[..index].has(:reference(key)) }

    if piece is :reference(key) { keys.add(key) }
  }

  keys.keys()
}

// Puts a number in place of each reference. One whose key has no number is marked as missing.
pub fn render(text: Str, numbers: Map<Text, Int>) -> Text {
  claim result == pieces(text).flat_map(piece => piece.shown(numbers))

  var rendered = ""
  for piece in pieces(text) {
    match piece {
      :words(words) | :fixed_number(words) | :malformed(words) => rendered.add(words)
      :reference(key) if numbers.get(key) is some(number) => rendered.add_int(number)
      :reference(key) => rendered.add("[missing: {key}]")
    }
  }

  rendered
}

// `render` looks up the keys that `references` returns, and no others.
pub proof fn renders_only_references(text: Str, a: Map<Text, Int>, b: Map<Text, Int>) {
  require every key in references(text) { a.get(key) == b.get(key) }
  claim render(text, a) == render(text, b) by {
    prove every piece in pieces(text) { piece.shown(a) == piece.shown(b) }
  }
}

// Copying a draft's text can't turn a broken reference into plain words, whatever is put around it.
pub proof fn missing_reference_is_refused(text: Str, numbers: Map<Text, Int>, copied: Text) {
  require any key in references(text) { not numbers.has(key) }
  require copied.contains(render(text, numbers))
  claim Wording.of(copied) is none and Title.of(copied) is none by {
    missing_reference_is_marked(text, numbers)
  }
}
