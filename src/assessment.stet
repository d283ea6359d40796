// An application's features and conditions, and every way in which they change. The spec functions
// that its claims name are in specs/, with a file for each kind of change.
part specs/any_change, specs/amendments, specs/edits, specs/refreshes, specs/approval

import json { Json }
import sql { Row }
import ./conditions { Clause, Condition }
import ./wording { cites, is_well_formed, references }

// Every standard clause, by its key. A clause is withdrawn and never deleted, so its key stays.
pub type Library = Map<Text, Clause>

pub type Status = open | approved | withdrawn
pub Status is Json
pub Status is Row

pub data Assessment {
  status: Status = :open,
  features: List<Text> = [],
  // A condition that comes from a clause has that clause's key, so it can't be here twice.
  conditions: Map<Text, Condition> = Map(),
}

pub fn Assessment.is_in_draft(self, key: Str) -> Bool {
  @conditions.get(key) is some(condition) and condition.standing.is_in_draft
}

// The keys of an assessor's own conditions begin with this, and no clause's may.
pub const own_prefix: Str = "own-"
pub const max_own_conditions = 200

// A part that's none stays as it is.
pub data Edit { title: Text? = none, wording: Text? = none, position: Int? = none }

pub type Change =
  | amend(features: List<Text>, library: Library)
  | add(title: Text, wording: Text, position: Int?)
  | revise(key: Text, parts: Edit)
  | remove(key: Text)
  // A condition of the assessor's own has no clause.
  | keep(key: Text, clause: Clause?, even_if_withdrawn: Bool)
  | adopt(key: Text, clause: Clause)
  | refresh(library: Library)
  | approve(library: Library)
  | withdraw

// Why a change wasn't made. errors.stet has each one's status, code and message.
pub type Refusal =
  | closed
  // These refuse one of the assessor's edits.
  | condition_not_found
  | not_in_draft
  | too_many_conditions
  | cites_unknown_own_keys(keys: List<Text>)
  | adopts_withdrawn_clause
  | keeps_withdrawn_clause(key: Text)
  // These refuse an approval.
  | broken_reference
  | decision_needed
  | clause_missing(keys: List<Text>)
  | approves_withdrawn_clauses(keys: List<Text>)

// Every change comes through here, so the first group of claims also covers a kind that's added
// later. Each of the other groups is about one kind.
pub fn Assessment.apply(edit self, change: Change) {
  // ### Every change

  claim if old @status != :open { fails }
  claim if fails { identical(self, old self) }
  claim @has_preserved_wordings(old self, change)
  claim @has_exempted_only_as_asked(old self, change)
  claim @has_recorded_only_asked_keeps(old self, change)
  claim @has_cited_only_known_own_keys(old self)

  // Only an approval or a withdrawal closes the application, with the conditions as they were.
  claim if change is :approve(_) | :withdraw {
    identical(self, Assessment { ..old self, status: @status })
  } else {
    @status == old @status
  }

  // ### Amending

  claim if old @status == :open and change is :amend(features, library) {
    succeeds and @status == :open and @features == features and @has_amended(old self, library)
  }

  // ### Adding a condition of the assessor's own

  claim if old @status == :open and change is :add(_, _, _) {
    succeeds == ((old self).has_room_for_own() and not (old self).sends_unknown_key(change))
  }

  claim if succeeds and change is :add(title, wording, position) {
    @features == old @features and @has_added_own(old self, title, wording, position)
  }

  // ### Revising, removing, keeping or adopting one condition

  claim if edited_key(change) is some(key) { @has_changed_only(old self, key) }

  // An edit does what was asked, and is refused only if that can't be done.
  claim if old @status == :open and edited_key(change) is some(key) {
    was = (old @conditions).get(key)
    succeeds == (can_edit(was, change) and not (old self).sends_unknown_key(change))
      and (fails or (@conditions.get(key) is some(now) and is_edited_as_asked(was, now, change)))
  }

  claim if succeeds and change is :adopt(key, clause) | :keep(key, some(clause), _) {
    @conditions.get(key) is some(now) and follows_features(now, clause, @features)
  }

  // ### Refreshing

  claim if old @status == :open and change is :refresh(library) {
    succeeds and @features == old @features and @has_refreshed(old self, library)
  }

  // Whatever the rule above says, a refresh leaves the same conditions in the same order, and takes
  // no decision away from the assessor.
  claim if change is :refresh(_) {
    @has_same_places(old self) and every key, was in old @conditions {
      @conditions.get(key) is some(now) and is_still_asked(was, now)
    }
  }

  // ### Approving

  claim if old @status == :open and change is :approve(library) {
    (@status == :approved) == @is_ready(library) and succeeds == (@status == :approved)
  }

  // Whatever the rule above says, an applicant is never sent to a condition that isn't there.
  claim if old @status == :open and @status == :approved { @cites_only_what_is_imposed() }

  // Whatever `is_ready` says, a withdrawn clause is only imposed if the assessor then chose that.
  claim if old @status == :open and @status == :approved {
    change is :approve(library) and @imposes_withdrawn_only_by_choice(library)
  }

  // ### Withdrawing the application

  claim if old @status == :open and change is :withdraw { succeeds and @status == :withdrawn }

  @check_open()
  match change {
    :amend(features, library) => @amend(features, library)
    :add(title, wording, position) => @add(title, wording, position)
    :revise(key, parts) => @revise(key, parts)
    :remove(key) => @condition(key).remove()
    :keep(key, clause, even_if_withdrawn) => @keep(key, clause, even_if_withdrawn)
    :adopt(key, clause) => @adopt(key, clause)
    :refresh(library) => @refresh(library)
    :approve(library) => @approve(library)
    :withdraw => @status = :withdrawn
  }
}

// ## Amendments

fn Assessment.amend(edit self, features: [Text], library: Library) {
  claim @features == features and @has_amended(old self, library)
  claim every key, now in @conditions { records_no_keep((old @conditions).get(key), now) }

  @features = features
  for key, clause in library {
    invariant every other: Text {
      (was, now) = ((old @conditions).get(other), @conditions.get(other))
      if library.get(other) is some(done) and not _rest.has(other) {
        is_regenerated(was, now, done, features)
      } else {
        now == was
      }
    }

    causes = clause.causes(features)
    prove causes.is_empty() == not is_needed(clause, features)
    if @conditions.get(key) is some(condition) {
      @conditions[key] = condition.regenerated(clause, causes)
    } else if not causes.is_empty() {
      @conditions[key] = Condition.standard(clause, causes)
    }
  }
}

// ## The assessor's edits

// Fails unless the application is open and has this condition, in the draft or left out.
pub fn Assessment.check_open_with(self, key: Str) {
  claim succeeds == (@status == :open and @conditions.has(key))

  @check_open()
  _ = @condition(key)
}

fn Assessment.check_open(self) {
  if @status != :open { fail Refusal.closed }
}

fn Assessment.condition(self, key: Str) -> edit Condition fails Refusal {
  @conditions.get(key) else fail Refusal.condition_not_found
}

fn Assessment.add(edit self, title: Str, wording: Str, position: Int?) {
  claim if succeeds { @has_added_own(old self, title, wording, position) }

  key = @unused_own_key() else fail Refusal.too_many_conditions
  @check_own_references(wording)
  @conditions[key] = Condition {
    title,
    wording,
    position: position else @position_at_end(),
    clause_version: none,
    is_edited: true,
    standing: :kept,
  }
}

// An own key that isn't here yet would go to whichever condition is added next.
fn Assessment.check_own_references(self, wording: Str) {
  claim fails == @has_unknown_key(wording)

  unknown =
    references(wording).filter(key => key.starts_with(own_prefix) and not @conditions.has(key))
  if not unknown.is_empty() { fail Refusal.cites_unknown_own_keys(unknown.sorted()) }
}

fn Assessment.unused_own_key(self) -> Text? {
  claim (result is not none) == @has_room_for_own()

  for number in 1..=max_own_conditions {
    key = "{own_prefix}{number}"
    if not @conditions.has(key) { return key }
  }

  none
}

// This leaves room to put another condition in between.
fn Assessment.position_at_end(self) -> Int {
  (@conditions.map((_, condition) => condition.position).max() else 0) + 10
}

fn Assessment.revise(edit self, key: Str, parts: Edit) {
  was = @condition(key)
  if not was.standing.is_in_draft { fail Refusal.not_in_draft }
  if parts.wording is some(sent) { @check_own_references(sent) }

  (title, wording) = (parts.title else was.title, parts.wording else was.wording)
  @conditions[key] = Condition {
    ..was,
    is_edited: was.is_edited or title != was.title or wording != was.wording,
    title,
    wording,
    position: parts.position else was.position,
  }
}

fn Assessment.keep(edit self, key: Str, clause: Clause?, even_if_withdrawn: Bool) {
  edit condition = @condition(key)
  if clause?.is_withdrawn == true and not even_if_withdrawn {
    fail Refusal.keeps_withdrawn_clause(key)
  }

  // The draft's causes may be from an older version of the clause.
  if clause is some(latest) { condition.causes = latest.causes(@features) }
  condition.kept_at_version = clause?.version
  condition.keep()
}

// Puts the clause's latest version in the draft, in place of any wording that it has there.
fn Assessment.adopt(edit self, key: Str, clause: Clause) {
  if clause.is_withdrawn { fail Refusal.adopts_withdrawn_clause }

  var adopted = Condition.standard(clause, clause.causes(@features))
  var had_cause = false
  if @conditions.get(key) is some(was) {
    adopted.position = was.position
    had_cause = was.standing == :triggered and not was.causes.is_empty()
  }

  // If it's this version that takes its last cause away, the assessor has yet to decide about that.
  if not had_cause { adopted.keep() }
  @conditions[key] = adopted
}

// ## Refreshes

fn Assessment.refresh(edit self, library: Library) {
  claim @has_refreshed(old self, library)

  for key, clause in library {
    invariant every other: Text {
      (was, now) = ((old @conditions).get(other), @conditions.get(other))
      if library.get(other) is some(done) and not _rest.has(other) {
        is_refreshed(was, now, done, @features)
      } else {
        now == was
      }
    }

    if @conditions.get(key) is some(condition) and condition.can_be_refreshed(clause) {
      @conditions[key] = condition.refreshed(clause, clause.causes(@features))
    }
  }
}

// ## Approval

// Returns the keys that this condition refers to, and that aren't in the draft.
pub fn Assessment.broken_references(self, condition: Condition) -> List<Text> {
  claim result.is_empty() == every target in references(condition.wording) { @is_in_draft(target) }

  references(condition.wording).filter(target => not @is_in_draft(target))
}

// This happens when a clause is published, or given a trigger, after the latest amendment.
fn Assessment.lacks(self, key: Str, clause: Clause) -> Bool {
  causes = clause.causes(@features)
  if @conditions.get(key) is some(condition) and condition.standing == :removed {
    return causes.any(cause => not condition.causes.has(cause))
  }

  not @is_in_draft(key) and not causes.is_empty()
}

fn Assessment.has_unkept_withdrawn_clause(self, key: Str, clause: Clause) -> Bool {
  condition = @conditions.get(key) else return false
  clause.is_withdrawn
    and condition.standing.is_in_draft
    and condition.kept_at_version != clause.version
}

fn Assessment.approve(edit self, library: Library) {
  claim succeeds == @is_ready(library)
  claim identical(self, Assessment {
    ..old self,
    status: if succeeds { :approved } else { old @status },
  })

  is_broken = @conditions.any((_, condition) => {
    condition.standing.is_in_draft and not @broken_references(condition).is_empty()
  })

  if is_broken { fail Refusal.broken_reference }
  if @conditions.any((_, condition) => condition.flag() is not none) {
    fail Refusal.decision_needed
  }

  missing = library.keys().filter(key => @lacks(key, library[key]))
  if not missing.is_empty() { fail Refusal.clause_missing(missing.sorted()) }

  withdrawn = library.keys().filter(key => @has_unkept_withdrawn_clause(key, library[key]))
  if not withdrawn.is_empty() { fail Refusal.approves_withdrawn_clauses(withdrawn.sorted()) }

  @status = :approved
}

// ## Modifications

// What a modification of this approval starts with. A keep of a withdrawn clause was only for this
// approval, so the record of it is left behind.
pub fn Assessment.for_modification(self) -> Assessment {
  claim result.status == :open
  claim every key: Text { result.conditions.has(key) == @conditions.has(key) }
  claim every key, was in @conditions {
    result.conditions.get(key) == Condition { ..was, kept_at_version: none }
  }

  var inherited = Assessment {}
  for key, condition in @conditions {
    inherited.conditions[key] = Condition { ..condition, kept_at_version: none }
  }

  inherited
}
