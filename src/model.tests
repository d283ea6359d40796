// A plain model of the library and of an application. It's written from the rules in README.md and
// NOTES.md, and shares only the types of a draft with the server's code.
import json { Json }
import ./assessment { Status }
import ./conditions { Flag }
import ./draft { BrokenReferences, Decision, Difference, Draft, Kind, LeftOut, Move, Numbered }

// ## What a test draws
// There are few of each thing, so that steps often meet, and positions often tie.

pub data Proposal { has_driveway: Bool, has_pool: Bool, has_spa: Bool }

pub fn Proposal.names(self) -> List<Text> {
  var names = List<Text>()
  if @has_driveway { names.push("driveway") }
  if @has_pool { names.push("pool") }
  if @has_spa { names.push("spa") }
  names
}

// The gate is a clause that isn't published at first.
pub table Name | key: Str {
  fence        | "fence"
  filling      | "filling"
  crossover    | "crossover"
  own          | "own-1"
  gate         | "gate"
}

pub table Heading | text: Str {
  standard        | "Standard"
  other           | "Other"
}

pub table Place | position: Int {
  first         | 10
  second        | 20
  third         | 30
}

// The first three are the sample clauses' wordings.
pub type Sentence = seal | fence | fill | see(Name)

fn Sentence.cited(self) -> Text? {
  match self {
    :seal | :fence => none
    :fill => "fence"
    :see(name) => name.key
  }
}

fn Sentence.written_with(self, reference: Str) -> Text {
  match self {
    :seal => "Seal the crossover."
    :fence => "Fence the water."
    :fill => "Meet condition {reference} before filling."
    :see(_) => "See {reference}."
  }
}

pub fn Sentence.wording(self) -> Text { @written_with("[[{@cited() else ""}]]") }

pub type Action =
  | amend(Proposal)
  | add(Sentence, Place?)
  | reword(Name, Sentence)
  | retitle(Name, Heading)
  | move(Name, Place)
  | remove(Name)
  | keep(Name, even_if_withdrawn: Bool)
  | adopt(Name)
  | refresh

pub type ClauseChange =
  | retrigger(Proposal)
  | reword(Sentence)
  | retitle(Heading)
  | move(Place)
  | set_withdrawn(Bool)

// `modify` tries to close the application, and then to modify the approval that's in force.
// `take_up` publishes and then refreshes, since a refresh by itself seldom finds anything to do.
pub type Step =
  | act(Action)
  | amend(Proposal)
  | publish(Name, ClauseChange)
  | take_up(Name, ClauseChange)
  | modify(Proposal)

// ## The library

pub data Version {
  number: Int = 1,
  title: Text = "Standard",
  sentence: Sentence,
  position: Int,
  triggers: List<Text>,
  is_withdrawn: Bool = false,
}

fn Version.causes(self, features: [Text]) -> List<Text> {
  features.filter(feature => not @is_withdrawn and @triggers.has(feature))
}

pub data Shelf {
  latest: Map<Text, Version> = Map<Text, Version>.of_pairs([
    ("crossover", Version { sentence: :seal, position: 10, triggers: ["driveway"] }),
    ("fence", Version { sentence: :fence, position: 20, triggers: ["pool", "spa"] }),
    ("filling", Version { sentence: :fill, position: 30, triggers: ["pool"] }),
  ]),
}

// Returns what a manager sends to make this change.
pub fn Shelf.changed(self, key: Str, change: ClauseChange) -> Version {
  unpublished = Version { number: 0, sentence: :fence, position: 20, triggers: ["spa"] }
  was = @latest.get(key) else unpublished
  match change {
    :retrigger(proposal) => Version { ..was, triggers: proposal.names() }
    :reword(sentence) => Version { ..was, sentence }
    :retitle(heading) => Version { ..was, title: heading.text }
    :move(place) => Version { ..was, position: place.position }
    :set_withdrawn(is_withdrawn) => Version { ..was, is_withdrawn }
  }
}

// This and the other changes return the code of the refusal, if there should be one.
pub fn Shelf.publish(edit self, key: Str, sent: Version) -> Text? {
  if key == "own-1" { return "reserved_key" }
  if sent.sentence.cited() is some(cited) and cited != key and not @latest.has(cited) {
    return "unknown_clause"
  }

  if @latest.get(key) != sent { @latest[key] = Version { ..sent, number: sent.number + 1 } }
  none
}

// ## An application

data Entry {
  title: Text,
  sentence: Sentence,
  position: Int,
  version: Int? = none,
  causes: List<Text> = [],
  is_shown: Bool = true,
  is_reworded: Bool = false,
  is_confirmed: Bool = false,  // The assessor wants it although it has no cause.
  removed_despite: List<Text>? = none,
  kept_under: Version? = none,  // What the library had when the assessor last kept it.
}

fn Entry.decision(self) -> Flag? {
  if @removed_despite is some(known) {
    return if known == @causes { none } else { :new_cause }
  }

  if @is_shown and @causes.is_empty() and not @is_confirmed { :lost_cause } else { none }
}

fn Entry.confirm(edit self) {
  @is_shown = true
  @is_confirmed = @causes.is_empty()
  @removed_despite = none
}

pub type File {
  pub readonly revision: Int = 0,
  status: Status = :open,
  features: List<Text> = [],
  entries: Map<Text, Entry> = Map(),
  shown_before: List<Text> = [],
  approved_lines: List<Numbered>? = none,  // What the approval that it modifies has.
  refreshed: List<Text>? = none,
  still_outdated: List<Text>? = none,
}

pub fn File.new(proposal: Proposal, shelf: Shelf) -> File {
  var file = File {}
  _ = file.perform(:amend(proposal), shelf)
  file
}

// Returns a modification of this approved application.
pub fn File.modified(self, proposal: Proposal, shelf: Shelf) -> File {
  var file = File { entries: @entries, approved_lines: @draft().conditions }
  for _, edit entry in file.entries { entry.kept_under = none }
  _ = file.perform(:amend(proposal), shelf)
  file
}

pub fn File.perform(edit self, action: Action, shelf: Shelf) -> Text? {
  if @refusal(action, shelf) is some(code) { return code }
  @begin_revision()
  match action {
    :amend(proposal) => @amend(proposal.names(), shelf)
    :add(sentence, place) => @add(sentence, place)
    :reword(name, sentence) => @set_words(name.key, @entries[name.key].title, sentence)
    :retitle(name, heading) => @set_words(name.key, heading.text, @entries[name.key].sentence)
    :move(name, place) => @entries[name.key].position = place.position
    :remove(name) => {
      edit entry = @entries[name.key]
      entry.is_shown = false
      entry.removed_despite = entry.causes
    }
    :keep(name, _) => {
      edit entry = @entries[name.key]
      entry.kept_under = shelf.latest.get(name.key)
      if shelf.latest.get(name.key) is some(latest) { entry.causes = latest.causes(@features) }
      entry.confirm()
    }
    :adopt(name) => {
      was_needed = @shown().has(name.key) and not @entries[name.key].causes.is_empty()
      @take_standard(name.key, shelf.latest[name.key])
      if not was_needed { @entries[name.key].confirm() }
    }
    :refresh => @refresh(shelf)
  }

  none
}

fn File.refusal(self, action: Action, shelf: Shelf) -> Text? {
  if action is :adopt(name) and not shelf.latest.has(name.key) { return "not_found" }
  if @status != :open { return "closed" }
  if @refusal_for_key(action, shelf) is some(code) { return code }
  is_citing_own = action is :add(:see(:own), _) | :reword(_, :see(:own))
  if is_citing_own and not @entries.has("own-1") { "unknown_condition" } else { none }
}

fn File.refusal_for_key(self, action: Action, shelf: Shelf) -> Text? {
  match action {
    :amend(_) | :refresh => none
    :add(_, _) => if @entries.has("own-200") { "too_many_conditions" } else { none }
    :adopt(name) => if shelf.latest[name.key].is_withdrawn { "clause_withdrawn" } else { none }
    :remove(name) => if @entries.has(name.key) { none } else { "not_found" }
    :keep(name, even_if_withdrawn) => {
      if not @entries.has(name.key) { return "not_found" }
      latest = try shelf.latest.get(name.key)
      if latest.is_withdrawn and not even_if_withdrawn { "clause_withdrawn" } else { none }
    }
    :reword(name, _) | :retitle(name, _) | :move(name, _) => {
      entry = @entries.get(name.key) else return "not_found"
      if entry.is_shown { none } else { "not_in_draft" }
    }
  }
}

fn File.begin_revision(edit self) {
  @revision += 1
  @shown_before = @shown()
  @refreshed = none
  @still_outdated = none
}

fn File.amend(edit self, features: [Text], shelf: Shelf) {
  @features = features
  for key, latest in shelf.latest {
    causes = latest.causes(features)
    is_absent = @entries.get(key).map(entry => not entry.is_shown and entry.removed_despite is none)
    if (is_absent else true) and not causes.is_empty() { @take_standard(key, latest) }

    edit entry = @entries.get(key) else continue
    entry.causes = causes
    if edit entry.removed_despite is some(known) {
      known.retain(cause => causes.has(cause))
    } else if not causes.is_empty() {
      entry.is_confirmed = false
    } else if not entry.is_reworded and not entry.is_confirmed {
      entry.is_shown = false
    }
  }
}

fn File.refresh(edit self, shelf: Shelf) {
  var refreshed = List<Text>(), still_outdated = List<Text>()
  for key in @shown() {
    was = copy @entries[key]
    latest = shelf.latest.get(key) else continue
    if was.version == latest.number { continue }
    if latest.is_withdrawn {
      still_outdated.push(key)
      continue
    }

    if was.is_reworded {
      @entries[key].causes = latest.causes(@features)
      still_outdated.push(key)
    } else {
      @take_standard(key, latest)
      refreshed.push(key)
    }

    if was.is_confirmed { @entries[key].confirm() }
  }

  @refreshed = refreshed
  @still_outdated = still_outdated
}

fn File.take_standard(edit self, key: Str, latest: Version) {
  @entries[key] = Entry {
    title: latest.title,
    sentence: latest.sentence,
    position: @entries.get(key)?.position else latest.position,
    version: latest.number,
    causes: latest.causes(@features),
  }
}

fn File.add(edit self, sentence: Sentence, place: Place?) {
  number = @entries.count((_, entry) => entry.version is none) + 1
  last = @entries.map((_, entry) => entry.position).max() else 0
  position = place?.position else (last + 10)
  @entries["own-{number}"] = Entry {
    title: "Own",
    sentence,
    position,
    is_reworded: true,
    is_confirmed: true,
  }
}

fn File.set_words(edit self, key: Str, title: Str, sentence: Sentence) {
  edit entry = @entries[key]
  if entry.title == title and entry.sentence == sentence { return }
  entry = Entry { ..entry, title, sentence, is_reworded: true }
}

pub fn File.approval_refusal(self, shelf: Shelf) -> Text? {
  if @status != :open { return "closed" }
  if @shown().any(key => @missing(key) is not none) { return "broken_reference" }
  if @entries.any((_, entry) => entry.decision() is not none) { return "decision_needed" }
  if not @lacking(shelf).is_empty() { return "clause_missing" }
  if @unkept(shelf).is_empty() { none } else { "clause_withdrawn" }
}

// The clauses that sending the features again would bring in, or ask about since they were removed.
pub fn File.lacking(self, shelf: Shelf) -> List<Text> {
  var again = copy self
  again.amend(@features, shelf)
  again.entries.keys().sorted().filter(key => {
    entry = again.entries[key]
    entry.decision() == :new_cause or (entry.is_shown and not @shown().has(key))
  })
}

// The withdrawn clauses in the draft that haven't been kept as they now are.
pub fn File.unkept(self, shelf: Shelf) -> List<Text> {
  @shown().sorted().filter(key => {
    latest = shelf.latest.get(key) else return false
    latest.is_withdrawn and @entries[key].kept_under != latest
  })
}

pub fn File.close(edit self, status: Status) {
  @begin_revision()
  @status = status
}

// ## What's shown

fn File.in_order(self) -> List<Text> {
  @entries.keys().sorted().sorted_by(key => @entries[key].position)
}

fn File.shown(self) -> List<Text> { @in_order().filter(key => @entries[key].is_shown) }

fn number_in(keys: [Text], key: Text) -> Int? { keys.find(key).map(index => index + 1) }

fn File.missing(self, key: Str) -> Text? {
  cited = try @entries[key].sentence.cited()
  if @shown().has(cited) { none } else { cited }
}

fn File.line(self, index: Int) -> Numbered {
  key = @shown()[index]
  entry = @entries[key]
  cited = entry.sentence.cited() else ""
  reference = number_in(@shown(), cited).map(number => "{number}") else "[missing: {cited}]"
  Numbered {
    number: index + 1,
    key,
    title: entry.title,
    text: entry.sentence.written_with(reference),
    wording: entry.sentence.wording(),
    position: entry.position,
    clause_version: entry.version,
    is_edited: entry.is_reworded,
    causes: entry.causes,
  }
}

fn File.changes(self) -> List<Difference>? {
  approved = try @approved_lines
  var changes = List<Difference>()
  for key in @in_order() {
    (from, to) = (number_in(approved.map(line => line.key), key), number_in(@shown(), key))
    kind: Kind = match (from, to) {
      (none, none) => continue
      (none, some(_)) => :added
      (some(_), none) => :deleted
      (some(earlier), some(later)) => {
        (was, now) = (approved[earlier - 1], @line(later - 1))
        if (was.title, was.wording) != (now.title, now.wording) {
          :reworded
        } else if (earlier, was.text) != (later, now.text) {
          :renumbered
        } else {
          continue
        }
      }
    }

    changes.push(Difference { key, kind, from, to })
  }

  changes
}

pub fn File.draft(self) -> Draft {
  var left_out = List<LeftOut>(), moves = List<Move>()
  var decisions_needed = List<Decision>(), broken_references = List<BrokenReferences>()
  for key in @in_order() {
    entry = @entries[key]
    (from, to) = (number_in(@shown_before, key), number_in(@shown(), key))
    if from != to { moves.push(Move { key, from, to }) }
    if entry.decision() is some(reason) {
      decisions_needed.push(Decision { key, reason, causes: entry.causes })
    }

    if not entry.is_shown {
      left_out.push(LeftOut {
        key,
        title: entry.title,
        wording: entry.sentence.wording(),
        reason: if entry.removed_despite is none { :retired } else { :removed },
      })
    } else if @missing(key) is some(cited) {
      broken_references.push(BrokenReferences { key, missing: [cited] })
    }
  }

  Draft {
    status: @status,
    features: @features,
    conditions: List.filled_by(@shown().size, index => @line(index)),
    left_out,
    moves,
    decisions_needed,
    broken_references,
    changes: @changes(),
    refreshed: @refreshed,
    still_outdated: @still_outdated,
  }
}

pub data ReportLine is Json {
  application_id: Int,
  reference: Text,
  assessor_id: Int,
  clause: Text,
  version_used: Int,
  latest_version: Int,
  is_withdrawn: Bool,
  is_edited: Bool,
}

// Returns this application's lines in the report of outdated clauses.
pub fn File.outdated(self, id: Int, assessor_id: Int, shelf: Shelf) -> List<ReportLine> {
  if @status != :open { return [] }
  @shown().sorted().filter_map(key => {
    entry = @entries[key]
    (used, latest) = (try entry.version, try shelf.latest.get(key))
    if used == latest.number { return none }
    ReportLine {
      application_id: id,
      reference: "DA-{id}",
      assessor_id,
      clause: key,
      version_used: used,
      latest_version: latest.number,
      is_withdrawn: latest.is_withdrawn,
      is_edited: entry.is_reworded,
    }
  })
}
