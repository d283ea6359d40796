// Lemmas about splitting a wording into pieces.
part of wording

spec fn rejoined(parts: [[u8]]) -> [u8] {
  if parts.size == 0 { [] } else { parts[0] + parts[1..].flat_map(part => "[[" + part) }
}

proof fn parts_spell_text(text: [u8]) {
  decreases text.size
  claim rejoined(text.text_parts("[[")) == text

  at = first_split_index(text, "[[", 0)
  if at >= 0 { parts_spell_text(text[at + 2..]) }
}

// In "[[[key]]", the text is split at the first two brackets, and the third begins the part.
spec fn may_open(part: [u8], key: [u8]) -> Bool {
  appears_at(part, key + "]]", 0) or appears_at(part, "[", 0)
}

proof fn written_key_opens_part(text: [u8], key: Text) {
  require is_key(key), text.contains("[[" + key + "]]")
  decreases text.size
  claim any index in 1..text.text_parts("[[").size { may_open(text.text_parts("[[")[index], key) }

  at = first_split_index(text, "[[", 0)
  rest = text[at + 2..]
  if rest.contains("[[" + key + "]]") {
    written_key_opens_part(rest, key)
  } else {
    // The reference isn't further on, so the text was split at its own brackets.
    prove may_open(rest, key)
  }
}

proof fn piece_is_in_text(found: [Piece], piece: Piece) {
  require found.has(piece)
  claim found.flat_map(each => each.source()).contains(piece.source())
}

proof fn missing_reference_is_marked(text: Str, numbers: Map<Text, Int>) {
  require any key in references(text) { not numbers.has(key) }
  claim render(text, numbers).contains("[missing: ") by { mark_is_shown(pieces(text), numbers) }
}

proof fn mark_is_shown(found: [Piece], numbers: Map<Text, Int>) {
  require any piece in found { piece is :reference(key) and not numbers.has(key) }
  decreases found.size
  claim found.flat_map(piece => piece.shown(numbers)).contains("[missing: ")

  if not (found[0] is :reference(key) and not numbers.has(key)) {
    mark_is_shown(found[1..], numbers)
  }
}
