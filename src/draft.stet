// The numbered draft of an application's conditions. One is saved for each revision, and the last
// of an approved application is its approval.
import json { Json }
import ./assessment { Assessment, Status }
import ./conditions { Condition, Flag, Standing }
import ./wording { render }

pub data Draft {
  status: Status,
  features: List<Text>,
  conditions: List<Numbered>,
  left_out: List<LeftOut>,
  moves: List<Move>,
  decisions_needed: List<Decision>,
  broken_references: List<BrokenReferences>,
}

pub Draft is Json { is_saved = true }

pub data Numbered {
  number: Int,
  key: Text,
  title: Text,
  text: Text,     // What the applicant reads.
  wording: Text,  // What the assessor edits, with keys for references.
  position: Int,
  clause_version: Int?,
  is_edited: Bool,
  causes: List<Text>,
}

pub data LeftOut { key: Text, title: Text, wording: Text, reason: Standing }

// A number that differs from the previous draft's. A condition that has just entered the draft has
// no `from`, and one that has just left has no `to`.
pub data Move { key: Text, from: Int?, to: Int? }

pub data Decision { key: Text, reason: Flag, causes: List<Text> }
pub data BrokenReferences { key: Text, missing: List<Text> }

// `previous` is the assessment as it was at the revision before.
pub fn Draft.new(current: Assessment, previous: Assessment) -> Draft {
  claim is_listing_of(result.conditions, current)

  keys = sorted_keys(current)
  Draft {
    status: current.status,
    features: current.features,
    conditions: numbered(current),
    left_out: keys.filter_map(key => left_out(key, current.conditions[key])),
    moves: moves(keys, numbers_of(keys_in_draft(previous)), numbers_of(keys_in_draft(current))),
    decisions_needed: keys.filter_map(key => decision(key, current.conditions[key])),
    broken_references: keys_in_draft(current)
      .map(key => BrokenReferences {
        key,
        missing: current.broken_references(current.conditions[key]),
      })
      .filter(broken => not broken.missing.is_empty()),
  }
}

// The list has each condition that's in the draft once, and no others, numbered from 1.
spec fn is_listing_of(listed: [Numbered], current: Assessment) -> Bool {
  listed.all_distinct(line => line.key)
    and (every index, line in listed { line.number == index + 1 and shows(line, current) })
    and every key: Text {
      not current.is_in_draft(key) or any line in listed { line.key == key }
    }
}

spec fn shows(line: Numbered, current: Assessment) -> Bool {
  condition = current.conditions.get(line.key) else return false
  condition.standing.is_in_draft
    and line.title == condition.title
    and line.wording == condition.wording
}

fn sorted_keys(current: Assessment) -> List<Text> {
  current.conditions.keys().sorted_by(key => (current.conditions[key].position, key[..]))
}

fn keys_in_draft(current: Assessment) -> List<Text> {
  claim every key: Text { result.has(key) == current.is_in_draft(key) }
  claim result.all_distinct(key => key)

  sorted_keys(current).filter(key => current.is_in_draft(key))
}

fn numbers_of(keys: [Text]) -> Map<Text, Int> {
  claim every key in keys { result.has(key) }
  claim every key, number in result { keys.get(number - 1) == key }

  var numbers = Map<Text, Int>()
  for index, key in keys { numbers[key] = index + 1 }
  numbers
}

fn numbered(current: Assessment) -> List<Numbered> {
  claim is_listing_of(result, current)

  // References are rendered with the same numbers that the conditions are given.
  claim every line in result {
    numbers_of(keys_in_draft(current)).get(line.key) == line.number
      and line.text == render(line.wording, numbers_of(keys_in_draft(current)))
  }

  keys = keys_in_draft(current)
  numbers = numbers_of(keys)
  List.filled_by(keys.size, index => {
    condition = current.conditions[keys[index]]
    Numbered {
      number: index + 1,
      key: keys[index],
      title: condition.title,
      text: render(condition.wording, numbers),
      wording: condition.wording,
      position: condition.position,
      clause_version: condition.clause_version,
      is_edited: condition.is_edited,
      causes: condition.causes,
    }
  })
}

fn left_out(key: Str, condition: Condition) -> LeftOut? {
  if condition.standing.is_in_draft { return none }
  LeftOut { key, title: condition.title, wording: condition.wording, reason: condition.standing }
}

fn moves(keys: [Text], from: Map<Text, Int>, to: Map<Text, Int>) -> List<Move> {
  keys
    .map(key => Move { key, from: from.get(key), to: to.get(key) })
    .filter(move => move.from != move.to)
}

fn decision(key: Str, condition: Condition) -> Decision? {
  Decision { key, reason: try condition.flag(), causes: condition.causes }
}
