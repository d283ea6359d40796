// The numbered draft of an application's conditions. One is saved for each revision, and the last
// of an approved application is its approval.
import json { Json }
import ./assessment { Assessment, Change, Library, Status }
import ./conditions { Condition, Flag, Standing }
import ./wording { render }

pub data Draft {
  status: Status,
  features: List<Text>,
  conditions: List<Numbered>,
  left_out: List<LeftOut>,
  moves: List<Move>,
  decisions_needed: List<Decision>,
  broken_references: List<BrokenReferences>,
  changes: List<Difference>? = none,  // Only a modification has these.

  // Only the revision that a refresh makes has these two lists of keys.
  refreshed: List<Text>? = none,
  still_outdated: List<Text>? = none,
}

pub Draft is Json { is_saved = true }

pub data Numbered {
  number: Int,
  key: Text,
  title: Text,
  text: Text,     // What the applicant reads.
  wording: Text,  // What the assessor edits, with keys for references.
  position: Int,
  clause_version: Int?,
  is_edited: Bool,
  causes: List<Text>,
}

pub data LeftOut { key: Text, title: Text, wording: Text, reason: Standing }

// A number that differs from the previous draft's. A condition that has just entered the draft has
// no `from`, and one that has just left has no `to`.
pub data Move { key: Text, from: Int?, to: Int? }

// A condition that differs from the approval that's being modified. `from` is its number there.
pub data Difference { key: Text, kind: Kind, from: Int?, to: Int? }
pub type Kind = added | deleted | reworded | renumbered

pub data Decision { key: Text, reason: Flag, causes: List<Text> }
pub data BrokenReferences { key: Text, missing: List<Text> }

// The draft of the revision in which `change` made `current` out of `previous`. For a modification,
// `approval` is the one that it modifies.
pub fn Draft.new(
  current: Assessment,
  previous: Assessment,
  change: Change,
  approval: Draft? = none,
) -> Draft {
  // A modification inherits each of the approval's conditions, and never deletes one.
  require if approval is some(issued) {
    every line in issued.conditions { current.conditions.has(line.key) }
  }

  claim result.status == current.status and result.features == current.features
  claim is_listing_of(result.conditions, current) and is_in_order(result.conditions)

  // In the text that the applicant reads, a reference has the number that this very list gives that
  // condition, or is marked as missing if the list doesn't have it.
  claim is_numbering_of(numbers_of(keys_in_draft(current)), result.conditions)
  claim every line in result.conditions {
    line.text == render(line.wording, numbers_of(keys_in_draft(current)))
  }

  // The assessor is shown everything that's left out, and everything that holds up the approval.
  claim every key, condition in current.conditions {
    (any entry in result.left_out { entry.key == key }) == not condition.standing.is_in_draft
  }

  claim every key, condition in current.conditions {
    (any entry in result.decisions_needed { entry.key == key }) == (condition.flag() is not none)
  }

  claim every key, condition in current.conditions {
    (any entry in result.broken_references { entry.key == key })
      == (condition.standing.is_in_draft and not current.broken_references(condition).is_empty())
  }

  claim if change is :refresh(library) {
    result.refreshed is some(refreshed)
      and result.still_outdated is some(outdated)
      and names_new_versions(refreshed, result.conditions, previous)
      and names_old_versions(outdated, result.conditions, library)
  } else {
    result.refreshed is none and result.still_outdated is none
  }

  claim (result.changes is none) == (approval is none)
  claim if approval is some(issued) and result.changes is some(changes) {
    is_comparison_of(changes, issued.conditions, result.conditions)
  }

  // Whatever the rule above says, an applicant can skip each condition that isn't in `changes`, and
  // is never sent to one that's just as it was. Like any draft, the approval lists each key once.
  claim if approval is some(issued)
      and issued.conditions.all_distinct(line => line.key)
      and result.changes is some(changes) {
    has_no_silent_change(changes, result.conditions, issued.conditions)
      and has_no_silent_change(changes, issued.conditions, result.conditions)
      and has_no_false_alarm(changes, issued.conditions, result.conditions)
  }

  keys = sorted_keys(current)
  lines = numbered(current)
  changes = approval.map(issued => differences(keys, issued.conditions, lines))
  refreshed: List<Text>? = if change is :refresh(_) {
    refreshed_keys(lines, previous)
  } else {
    none
  }

  still_outdated: List<Text>? = if change is :refresh(library) {
    outdated_keys(lines, library)
  } else {
    none
  }

  Draft {
    status: current.status,
    features: current.features,
    conditions: lines,
    left_out: keys.filter_map(key => left_out(key, current.conditions[key])),
    moves: moves(keys, numbers_of(keys_in_draft(previous)), numbers_of(keys_in_draft(current))),
    decisions_needed: keys.filter_map(key => decision(key, current.conditions[key])),
    broken_references: keys.filter_map(key => broken(key, current)),
    changes,
    refreshed,
    still_outdated,
  }
}

// The list has each condition that's in the draft once, and no others, numbered from 1.
spec fn is_listing_of(listed: [Numbered], current: Assessment) -> Bool {
  listed.all_distinct(line => line.key)
    and (every index, line in listed { line.number == index + 1 and shows(line, current) })
    and every key: Text {
      not current.is_in_draft(key) or any line in listed { line.key == key }
    }
}

spec fn shows(line: Numbered, current: Assessment) -> Bool {
  condition = current.conditions.get(line.key) else return false
  condition.standing.is_in_draft
    and line.title == condition.title
    and line.wording == condition.wording
    and line.position == condition.position
    and line.clause_version == condition.clause_version
    and line.is_edited == condition.is_edited
    and line.causes == condition.causes
}

spec fn is_in_order(listed: [Numbered]) -> Bool {
  every index in 1..listed.size {
    (above, below) = (listed[index - 1], listed[index])
    above.position < below.position or (above.position == below.position and above.key < below.key)
  }
}

// A change that leaves the same conditions in the same places, as a refresh does, renumbers none.
pub proof fn same_places_have_same_numbers(
  before: Assessment,
  after: Assessment,
  was: [Numbered],
  now: [Numbered],
) {
  require after.has_same_places(before)
  require is_listing_of(was, before) and is_in_order(was)
  require is_listing_of(now, after) and is_in_order(now)
  claim now.size == was.size
  claim every index, line in now {
    line.key == was[index].key and line.number == was[index].number
  }

  // Both lists have the same pairs of position and key, and only one order of those is sorted.
  (a, b) = (was.map(line => (line.position, line.key)), now.map(line => (line.position, line.key)))
  prove every place in a { b.has(place) }
  prove every place in b { a.has(place) }
  same_members_sorted(a, b, (x, y) => x.0 < y.0 or (x.0 == y.0 and x.1 < y.1))
}

spec fn is_numbering_of(numbers: Map<Text, Int>, listed: [Numbered]) -> Bool {
  (every line in listed { numbers.get(line.key) == line.number }) and every key, _ in numbers {
    any line in listed { line.key == key }
  }
}

// No two entries have one key. Each has its condition's numbers, and the first kind that applies.
spec fn is_comparison_of(changes: [Difference], approved: [Numbered], drafted: [Numbered]) -> Bool {
  changes.all_distinct(entry => entry.key) and every entry in changes {
    is_entry_for(entry, line_for(entry.key, approved), line_for(entry.key, drafted))
  }
}

spec fn line_for(key: Text, listed: [Numbered]) -> Numbered? {
  listed.first_where(line => line.key == key)
}

spec fn is_entry_for(entry: Difference, was: Numbered?, now: Numbered?) -> Bool {
  is_in_both = was is not none and now is not none
  is_reworded = was?.title != now?.title or was?.wording != now?.wording
  entry.from == was?.number and entry.to == now?.number and match entry.kind {
    :added => was is none and now is not none
    :deleted => was is not none and now is none
    :reworded => is_in_both and is_reworded
    :renumbered =>
      is_in_both and not is_reworded and (was?.number != now?.number or was?.text != now?.text)
  }
}

spec fn is_unchanged(a: Numbered, b: Numbered) -> Bool {
  a.key == b.key
    and a.number == b.number
    and a.title == b.title
    and a.text == b.text
    and a.wording == b.wording
}

spec fn has_no_silent_change(changes: [Difference], these: [Numbered], those: [Numbered]) -> Bool {
  every line in these {
    (any entry in changes { entry.key == line.key })
      or any other in those { is_unchanged(line, other) }
  }
}

spec fn has_no_false_alarm(
  changes: [Difference],
  approved: [Numbered],
  drafted: [Numbered],
) -> Bool {
  every was in approved {
    every now in drafted {
      if is_unchanged(was, now) {
        every entry in changes { entry.key != now.key }
      }
    }
  }
}

spec fn names_new_versions(keys: [Text], listed: [Numbered], previous: Assessment) -> Bool {
  every key: Text {
    keys.has(key) == any line in listed {
      line.key == key and line.clause_version != previous.conditions.get(key)?.clause_version
    }
  }
}

spec fn names_old_versions(keys: [Text], listed: [Numbered], library: Library) -> Bool {
  every key: Text {
    keys.has(key) == any line in listed {
      line.key == key
        and line.clause_version is some(used)
        and library.get(key) is some(latest)
        and used < latest.version
    }
  }
}

fn sorted_keys(current: Assessment) -> List<Text> {
  current.conditions.keys().sorted_by(key => (current.conditions[key].position, key[..]))
}

fn keys_in_draft(current: Assessment) -> List<Text> {
  claim every key: Text { result.has(key) == current.is_in_draft(key) }
  claim result.all_distinct(key => key)

  sorted_keys(current).filter(key => current.is_in_draft(key))
}

fn numbers_of(keys: [Text]) -> Map<Text, Int> {
  claim every key in keys { result.has(key) }
  claim every key, number in result { keys.get(number - 1) == key }

  var numbers = Map<Text, Int>()
  for index, key in keys { numbers[key] = index + 1 }
  numbers
}

fn numbered(current: Assessment) -> List<Numbered> {
  claim is_listing_of(result, current) and is_in_order(result)
  claim is_numbering_of(numbers_of(keys_in_draft(current)), result)
  claim every line in result {
    line.text == render(line.wording, numbers_of(keys_in_draft(current)))
  }

  keys = keys_in_draft(current)
  numbers = numbers_of(keys)
  List.filled_by(keys.size, index => {
    condition = current.conditions[keys[index]]
    Numbered {
      number: index + 1,
      key: keys[index],
      title: condition.title,
      text: render(condition.wording, numbers),
      wording: condition.wording,
      position: condition.position,
      clause_version: condition.clause_version,
      is_edited: condition.is_edited,
      causes: condition.causes,
    }
  })
}

fn left_out(key: Str, condition: Condition) -> LeftOut? {
  if condition.standing.is_in_draft { return none }
  LeftOut { key, title: condition.title, wording: condition.wording, reason: condition.standing }
}

fn moves(keys: [Text], from: Map<Text, Int>, to: Map<Text, Int>) -> List<Move> {
  keys
    .map(key => Move { key, from: from.get(key), to: to.get(key) })
    .filter(move => move.from != move.to)
}

fn differences(keys: [Text], approved: [Numbered], drafted: [Numbered]) -> List<Difference> {
  proved require keys.all_distinct(key => key) and drafted.all_distinct(line => line.key)
  proved require every line in approved { keys.has(line.key) }
  proved require every line in drafted { keys.has(line.key) }
  claim is_comparison_of(result, approved, drafted)
  claim if approved.all_distinct(line => line.key) {
    has_no_silent_change(result, drafted, approved)
      and has_no_silent_change(result, approved, drafted)
      and has_no_false_alarm(result, approved, drafted)
  }

  keys.filter_map(key => difference(key, approved, drafted))
}

fn difference(key: Str, approved: [Numbered], drafted: [Numbered]) -> Difference? {
  was = approved.first_where(line => line.key == key)
  now = drafted.first_where(line => line.key == key)
  Difference { key, kind: try kind_of_change(was, now), from: was?.number, to: now?.number }
}

fn kind_of_change(approved: read Numbered?, drafted: read Numbered?) -> Kind? {
  was = approved else return if drafted is none { none } else { :added }
  now = drafted else return :deleted
  if now.title != was.title or now.wording != was.wording { return :reworded }
  if now.number != was.number or now.text != was.text { :renumbered } else { none }
}

fn refreshed_keys(lines: [Numbered], previous: Assessment) -> List<Text> {
  claim names_new_versions(result, lines, previous)

  lines
    .filter(line => line.clause_version != previous.conditions.get(line.key)?.clause_version)
    .map(line => line.key)
}

fn outdated_keys(lines: [Numbered], library: Library) -> List<Text> {
  claim names_old_versions(result, lines, library)

  lines
    .filter(line => library.get(line.key) is some(clause) and clause.outdates(line.clause_version))
    .map(line => line.key)
}

fn decision(key: Str, condition: Condition) -> Decision? {
  Decision { key, reason: try condition.flag(), causes: condition.causes }
}

fn broken(key: Str, current: Assessment) -> BrokenReferences? {
  condition = current.conditions[key]
  if not condition.standing.is_in_draft { return none }
  missing = current.broken_references(condition)
  if missing.is_empty() { none } else { BrokenReferences { key, missing } }
}
