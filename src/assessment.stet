// An application's features and conditions, and every way in which they change.
import json { Json }
import sql { Row }
import ./conditions { Clause, Condition }
import ./wording { cites, is_well_formed, references }

// Every standard clause, by its key. A clause is withdrawn and never deleted, so its key stays.
pub type Library = Map<Text, Clause>

pub type Status = open | approved | withdrawn
pub Status is Json
pub Status is Row

pub data Assessment {
  status: Status = :open,
  features: List<Text> = [],
  // A condition that comes from a clause has that clause's key, so it can't be here twice.
  conditions: Map<Text, Condition> = Map(),
}

pub fn Assessment.is_in_draft(self, key: Str) -> Bool {
  @conditions.get(key) is some(condition) and condition.standing.is_in_draft
}

// The keys of an assessor's own conditions begin with this, and no clause's may.
pub const own_prefix: Str = "own-"
pub const max_own_conditions = 200

// A part that's none stays as it is.
pub data Edit { title: Text? = none, wording: Text? = none, position: Int? = none }

pub type Change =
  | amend(features: List<Text>, library: Library)
  | add(title: Text, wording: Text, position: Int?)
  | revise(key: Text, parts: Edit)
  | remove(key: Text)
  // A condition of the assessor's own has no clause.
  | keep(key: Text, clause: Clause?, even_if_withdrawn: Bool)
  | adopt(key: Text, clause: Clause)
  | refresh(library: Library)
  | approve(library: Library)
  | withdraw

// Why a change wasn't made. errors.stet has each one's status, code and message.
pub type Refusal =
  | closed
  // These refuse one of the assessor's edits.
  | condition_not_found
  | not_in_draft
  | too_many_conditions
  | cites_unknown_own_keys(keys: List<Text>)
  | adopts_withdrawn_clause
  | keeps_withdrawn_clause(key: Text)
  // These refuse an approval.
  | broken_reference
  | decision_needed
  | clause_missing(keys: List<Text>)
  | approves_withdrawn_clauses(keys: List<Text>)

// Whether the assessor asks for this condition's words to be replaced.
spec fn rewords(change: Change, key: Text) -> Bool {
  match change {
    :revise(named, parts) => named == key and (parts.title is not none or parts.wording is not none)
    :adopt(named, _) => named == key
    else => false
  }
}

// Whether the assessor chooses to have this condition, though no feature calls for it.
spec fn wants_without_cause(change: Change, key: Text, features: [Text]) -> Bool {
  match change {
    :keep(named, none, _) => named == key
    :keep(named, some(clause), _) | :adopt(named, clause) =>
      named == key and not is_needed(clause, features)
    else => false
  }
}

spec fn keeps_unneeded(change: Change, key: Text, features: [Text]) -> Bool {
  change is :keep(named, some(clause), _) and named == key and not is_needed(clause, features)
}

// Every change comes through here, so these claims also cover a kind that's added later.
pub fn Assessment.apply(edit self, change: Change) {
  claim every key, was in old @conditions {
    @conditions.get(key) is some(now) and (rewords(change, key) or keeps_wording(was, now))
  }

  claim if old @status != :open { fails }
  claim if fails { identical(self, old self) }

  // An open application can always be amended.
  claim if old @status == :open and change is :amend(features, library) {
    succeeds
      and @status == :open
      and @features == features
      and @has_needed_clauses(old self, library)
      and @has_retired_unneeded(old self, library)
      and @has_added_only_needed(old self, library)
      and @has_flagged_new_causes(old self, library)
      and @has_right_flags(old self, library)
      and @has_kept_work(old self)
      and @is_complete(library)
  }

  // An edit to one condition leaves the features, and all of every other condition, as they were.
  claim if edited_key(change) is some(key) {
    @features == old @features and every other: Text {
      other == key or @conditions.get(other) == (old @conditions).get(other)
    }
  }

  // It does what was asked, and is refused only if that can't be done.
  claim if old @status == :open and edited_key(change) is some(key) {
    was = (old @conditions).get(key)
    succeeds == (can_edit(was, change) and not (old self).sends_unknown_key(change))
      and (fails or (@conditions.get(key) is some(now) and is_edited_as_asked(was, now, change)))
  }

  claim if succeeds and change is :adopt(key, clause) | :keep(key, some(clause), _) {
    @conditions.get(key) is some(now)
      and has_exact_causes(now, clause, @features)
      and (now.causes.is_empty() or now.standing == :triggered)
  }

  // Amendments never retire a `kept` condition, so no change makes it that while it has a cause.
  claim every key, now in @conditions {
    if now.standing == :kept and (old @conditions).get(key)?.standing != :kept {
      wants_without_cause(change, key, @features) or change is :add(_, _, _)
    }
  }

  // Nor does one that the assessor last saw in the draft with a cause become that, since they
  // haven't been asked whether they want it without one. Keeping it does say that they want it.
  claim every key, was in old @conditions {
    if is_shown_with_cause(was) and not keeps_unneeded(change, key, @features) {
      @conditions.get(key)?.standing != :kept
    }
  }

  // Only the assessor's request to keep that very condition is recorded as one. If its clause is
  // withdrawn, the request has to say so.
  claim every key, now in @conditions {
    records_no_keep((old @conditions).get(key), now)
      or (change is :keep(named, clause, even_if_withdrawn)
        and named == key
        and (even_if_withdrawn or clause?.is_withdrawn != true)
        and now.kept_at_version == clause?.version)
  }

  // An open application can always be refreshed.
  claim if old @status == :open and change is :refresh(library) {
    succeeds and @features == old @features and @has_refreshed(old self, library)
  }

  // Whatever the rule above says, a refresh leaves the same conditions in the same order, and takes
  // no decision away from the assessor.
  claim if change is :refresh(_) {
    @has_same_places(old self) and every key, was in old @conditions {
      @conditions.get(key) is some(now) and is_still_asked(was, now)
    }
  }

  // Nor does it leave a false cause on an outdated condition, whoever wrote its words.
  claim if succeeds and change is :refresh(library) { @has_no_false_cause(old self, library) }

  // A condition of the assessor's own takes a new key, and nothing else changes.
  claim if succeeds and change is :add(title, wording, position) {
    @features == old @features and @has_added_own(old self, title, wording, position)
  }

  claim if old @status == :open and change is :add(_, _, _) {
    succeeds == ((old self).has_room_for_own() and not (old self).sends_unknown_key(change))
  }

  // So a condition that's added later never takes over a reference in words that the assessor
  // wrote.
  claim every key, now in @conditions {
    if now.is_edited and now.wording != (old @conditions).get(key)?.wording {
      not is_well_formed(now.wording) or every target: Text {
        if cites(now.wording, target) and target.starts_with("own-") {
          (old @conditions).has(target)
        }
      }
    }
  }

  // An approval that's asked for is issued, unless one of these stands in its way.
  claim if old @status == :open and change is :approve(library) {
    (@status == :approved) == @is_ready(library) and succeeds == (@status == :approved)
  }

  // Whatever the rule above says, an applicant is never sent to a condition that isn't there.
  claim if old @status == :open and @status == :approved {
    every _, source in @conditions {
      if source.standing is :triggered | :kept and is_well_formed(source.wording) {
        every key: Text {
          not cites(source.wording, key)
            or @conditions.get(key)?.standing is some(:triggered | :kept)
        }
      }
    }
  }

  // Nor is a clause imposed once the shire has withdrawn it, unless the assessor then chose to.
  claim if old @status == :open and @status == :approved {
    change is :approve(library) and every key, condition in @conditions {
      if condition.standing is :triggered | :kept and library.get(key) is some(clause) {
        not clause.is_withdrawn or condition.kept_at_version == clause.version
      }
    }
  }

  claim if old @status == :open and change is :withdraw { succeeds and @status == :withdrawn }

  // Nothing else closes it, and it's closed with the conditions that the assessor last saw.
  claim if change is :approve(_) | :withdraw {
    identical(self, Assessment { ..old self, status: @status })
  } else {
    @status == old @status
  }

  @check_open()
  match change {
    :amend(features, library) => @amend(features, library)
    :add(title, wording, position) => @add(title, wording, position)
    :revise(key, parts) => @revise(key, parts)
    :remove(key) => @condition(key).remove()
    :keep(key, clause, even_if_withdrawn) => @keep(key, clause, even_if_withdrawn)
    :adopt(key, clause) => @adopt(key, clause)
    :refresh(library) => @refresh(library)
    :approve(library) => @approve(library)
    :withdraw => @status = :withdrawn
  }
}

// ## Amendments

spec fn is_needed(clause: Clause, features: [Text]) -> Bool {
  not clause.is_withdrawn and any feature in features { clause.triggers.has(feature) }
}

// While any feature calls for a clause, it's in the draft, unless the assessor had removed it.
spec fn Assessment.has_needed_clauses(self, before: Assessment, library: Library) -> Bool {
  every key, clause in library {
    if is_needed(clause, @features) {
      @conditions.get(key)?.standing == :triggered
        or before.conditions.get(key)?.standing == :removed
    }
  }
}

// When the last of those is gone, it's retired, or flagged if the assessor edited it.
spec fn Assessment.has_retired_unneeded(self, before: Assessment, library: Library) -> Bool {
  every key, was in before.conditions {
    if was.standing == :triggered
        and library.get(key) is some(clause)
        and not is_needed(clause, @features) {
      @conditions.get(key) is some(now)
        and if was.is_edited { now.flag() == :lost_cause } else { now.standing == :retired }
    }
  }
}

// Nothing enters the draft without a cause, or in an old version.
spec fn Assessment.has_added_only_needed(self, before: Assessment, library: Library) -> Bool {
  every key, now in @conditions {
    if now.standing.is_in_draft and not before.is_in_draft(key) {
      library.get(key) is some(clause)
        and is_needed(clause, @features)
        and (before.conditions.get(key)?.is_edited == true or is_standard(now, clause))
    }
  }
}

spec fn is_standard(condition: Condition, clause: Clause) -> Bool {
  not condition.is_edited
    and condition.clause_version == clause.version
    and condition.title == clause.title
    and condition.wording == clause.wording
}

// The assessor is asked again about a clause that they removed, if it gains a cause.
spec fn Assessment.has_flagged_new_causes(self, before: Assessment, library: Library) -> Bool {
  every key, was in before.conditions {
    if was.standing == :removed
        and library.get(key) is some(clause)
        and has_new_cause(was, clause, @features) {
      @conditions.get(key) is some(now) and now.flag() == :new_cause
    }
  }
}

spec fn has_new_cause(condition: Condition, clause: Clause, features: [Text]) -> Bool {
  not clause.is_withdrawn and any feature in features {
    clause.triggers.has(feature) and not condition.causes.has(feature)
  }
}

// A flag that's waiting isn't dropped, and none is raised without a reason.
spec fn Assessment.has_right_flags(self, before: Assessment, library: Library) -> Bool {
  every key, now in @conditions {
    was = before.conditions.get(key)
    if library.get(key) is some(clause) {
      has_right_flag(was, now, clause, @features)
    } else {
      was == now
    }
  }
}

spec fn has_right_flag(
  before: Condition?,
  now: Condition,
  clause: Clause,
  features: [Text],
) -> Bool {
  if not has_exact_causes(now, clause, features) { return false }
  was = before else return now.flag() is none
  if was.standing == :removed {
    // It's flagged for each cause, except those that it has had ever since it was removed.
    return now.standing == :removed and every cause in now.causes {
      now.waived_causes.has(cause) == (was.waived_causes.has(cause) and was.causes.has(cause))
    }
  }

  is_undecided = was.standing == :triggered and was.is_edited and not is_needed(clause, features)
  if is_undecided { now.flag() == :lost_cause } else { now.flag() is none }
}

spec fn has_exact_causes(condition: Condition, clause: Clause, features: [Text]) -> Bool {
  every feature: Text {
    condition.causes.has(feature)
      == (not clause.is_withdrawn and clause.triggers.has(feature) and features.has(feature))
  }
}

// The assessor loses none of their work.
spec fn Assessment.has_kept_work(self, before: Assessment) -> Bool {
  every key, was in before.conditions { @conditions.get(key) is some(now) and keeps_work(was, now) }
}

fn Assessment.amend(edit self, features: [Text], library: Library) {
  claim @features == features
  claim @has_needed_clauses(old self, library)
  claim @has_retired_unneeded(old self, library)
  claim @has_added_only_needed(old self, library)
  claim @has_flagged_new_causes(old self, library)
  claim @has_right_flags(old self, library)
  claim @has_kept_work(old self)
  claim @is_complete(library)
  claim every key, now in @conditions { records_no_keep((old @conditions).get(key), now) }

  @features = features
  for key, clause in library {
    invariant every other: Text {
      (was, now) = ((old @conditions).get(other), @conditions.get(other))
      if library.get(other) is some(done) and not _rest.has(other) {
        is_regenerated(was, now, done, features)
      } else {
        now == was
      }
    }

    causes = clause.causes(features)
    prove causes.is_empty() == not is_needed(clause, features)
    if @conditions.get(key) is some(condition) {
      @conditions[key] = condition.regenerated(clause, causes)
    } else if not causes.is_empty() {
      @conditions[key] = Condition.standard(clause, causes)
    }
  }
}

// What `amend` claims, for one clause.
spec fn is_regenerated(
  before: Condition?,
  after: Condition?,
  clause: Clause,
  features: [Text],
) -> Bool {
  is_called_for = is_needed(clause, features)
  now = after else return before is none and not is_called_for
  if not has_right_flag(before, now, clause, features) { return false }
  if not records_no_keep(before, now) { return false }
  was = before else return is_called_for and now.standing == :triggered and is_standard(now, clause)
  if not keeps_work(was, now) or has_new_cause(now, clause, features) { return false }
  if was.standing == :removed and has_new_cause(was, clause, features) {
    return now.flag() == :new_cause
  }

  if is_called_for and was.standing == :retired and not was.is_edited {
    return now.standing == :triggered and is_standard(now, clause)
  }

  if is_called_for {
    return now.standing == :triggered or was.standing == :removed
  }

  if was.standing != :triggered { return now.standing == was.standing }
  if was.is_edited { now.flag() == :lost_cause } else { now.standing == :retired }
}

spec fn records_no_keep(before: Condition?, now: Condition) -> Bool {
  now.kept_at_version is none or now.kept_at_version == before?.kept_at_version
}

spec fn has_same_words(was: Condition, now: Condition) -> Bool {
  now.title == was.title
    and now.wording == was.wording
    and now.is_edited == was.is_edited
    and now.clause_version == was.clause_version
}

spec fn keeps_wording(was: Condition, now: Condition) -> Bool {
  not was.is_edited or has_same_words(was, now)
}

spec fn keeps_work(was: Condition, now: Condition) -> Bool {
  is_theirs = was.standing == :kept or (was.is_edited and was.standing.is_in_draft)
  keeps_wording(was, now)
    and (was.standing == :retired
      or (has_same_words(was, now) and now.kept_at_version == was.kept_at_version))
    and now.position == was.position
    and (not is_theirs or now.standing.is_in_draft)
    and (was.standing != :removed or now.standing == :removed)
}

// ## The assessor's edits

spec fn edited_key(change: Change) -> Text? {
  match change {
    :revise(key, _) | :remove(key) | :keep(key, _, _) | :adopt(key, _) => key
    :amend(_, _) | :add(_, _, _) | :refresh(_) | :approve(_) | :withdraw => none
  }
}

spec fn can_edit(condition: Condition?, change: Change) -> Bool {
  match change {
    :adopt(_, clause) => not clause.is_withdrawn
    :keep(_, some(clause), false) => condition is not none and not clause.is_withdrawn
    :revise(_, _) => condition?.standing.is_in_draft == true
    else => condition is not none
  }
}

spec fn Assessment.sends_unknown_key(self, change: Change) -> Bool {
  change is :add(_, wording, _) | :revise(_, Edit { wording: some(wording), .. })
    and @has_unknown_key(wording)
}

spec fn Assessment.has_unknown_key(self, wording: Str) -> Bool {
  any target in references(wording) { target.starts_with("own-") and not @conditions.has(target) }
}

spec fn is_shown_with_cause(condition: Condition) -> Bool {
  condition.standing == :triggered and not condition.causes.is_empty()
}

spec fn is_edited_as_asked(before: Condition?, now: Condition, change: Change) -> Bool {
  is_settled = now.flag() is none
  if change is :adopt(_, clause) {
    loses_cause = now.causes.is_empty() and before is some(was) and is_shown_with_cause(was)
    return is_standard(now, clause)
      and now.standing.is_in_draft
      and is_settled != loses_cause
      and now.position == (before?.position else clause.position)
  }

  was = before else return false
  is_same_otherwise = has_same_words(was, now) and now.position == was.position

  match change {
    :revise(_, parts) => is_revised(was, now, parts)
    :remove(_) =>
      now.standing == :removed and is_settled and is_same_otherwise and now.causes == was.causes
    :keep(_, clause, _) => is_kept(was, now, clause) and is_settled and is_same_otherwise
    else => false
  }
}

spec fn is_kept(was: Condition, now: Condition, clause: Clause?) -> Bool {
  now.kept_at_version == clause?.version
    and now.standing == (if now.causes.is_empty() { :kept } else { :triggered })
    and (clause is not none or now.causes == was.causes)
}

// New words are marked as the assessor's, which is what protects them from then on.
spec fn is_revised(was: Condition, now: Condition, parts: Edit) -> Bool {
  now.is_edited == (was.is_edited or now.title != was.title or now.wording != was.wording)
    and now == Condition {
      ..was,
      title: parts.title else was.title,
      wording: parts.wording else was.wording,
      position: parts.position else was.position,
      is_edited: now.is_edited,
    }
}

spec fn Assessment.has_room_for_own(self) -> Bool {
  any number in 1..=200 { not @conditions.has("own-{number}") }
}

spec fn Assessment.has_added_own(
  self,
  before: Assessment,
  title: Text,
  wording: Text,
  position: Int?,
) -> Bool {
  @conditions.size == before.conditions.size + 1
    and (every key, was in before.conditions { @conditions.get(key) == was })
    and every key, now in @conditions {
      if not before.conditions.has(key) {
        key.starts_with(own_prefix)
          and now.is_edited
          and now.standing == :kept
          and now.title == title
          and now.wording == wording
          and if position is some(asked) {
            now.position == asked
          } else {
            every _, other in before.conditions { other.position < now.position }
          }
      }
    }
}

// Fails unless the application is open and has this condition, in the draft or left out.
pub fn Assessment.check_open_with(self, key: Str) {
  claim succeeds == (@status == :open and @conditions.has(key))

  @check_open()
  _ = @condition(key)
}

fn Assessment.check_open(self) {
  if @status != :open { fail Refusal.closed }
}

fn Assessment.condition(self, key: Str) -> edit Condition fails Refusal {
  @conditions.get(key) else fail Refusal.condition_not_found
}

fn Assessment.add(edit self, title: Str, wording: Str, position: Int?) {
  claim if succeeds { @has_added_own(old self, title, wording, position) }

  key = @unused_own_key() else fail Refusal.too_many_conditions
  @check_own_references(wording)
  @conditions[key] = Condition {
    title,
    wording,
    position: position else @position_at_end(),
    clause_version: none,
    is_edited: true,
    standing: :kept,
  }
}

// An own key that isn't here yet would go to whichever condition is added next.
fn Assessment.check_own_references(self, wording: Str) {
  claim fails == @has_unknown_key(wording)

  unknown =
    references(wording).filter(key => key.starts_with(own_prefix) and not @conditions.has(key))
  if not unknown.is_empty() { fail Refusal.cites_unknown_own_keys(unknown.sorted()) }
}

fn Assessment.unused_own_key(self) -> Text? {
  claim (result is not none) == @has_room_for_own()

  for number in 1..=max_own_conditions {
    key = "{own_prefix}{number}"
    if not @conditions.has(key) { return key }
  }

  none
}

// This leaves room to put another condition in between.
fn Assessment.position_at_end(self) -> Int {
  (@conditions.map((_, condition) => condition.position).max() else 0) + 10
}

fn Assessment.revise(edit self, key: Str, parts: Edit) {
  was = @condition(key)
  if not was.standing.is_in_draft { fail Refusal.not_in_draft }
  if parts.wording is some(sent) { @check_own_references(sent) }

  (title, wording) = (parts.title else was.title, parts.wording else was.wording)
  @conditions[key] = Condition {
    ..was,
    is_edited: was.is_edited or title != was.title or wording != was.wording,
    title,
    wording,
    position: parts.position else was.position,
  }
}

fn Assessment.keep(edit self, key: Str, clause: Clause?, even_if_withdrawn: Bool) {
  edit condition = @condition(key)
  if clause?.is_withdrawn == true and not even_if_withdrawn {
    fail Refusal.keeps_withdrawn_clause(key)
  }

  // The draft's causes may be from an older version of the clause.
  if clause is some(latest) { condition.causes = latest.causes(@features) }
  condition.kept_at_version = clause?.version
  condition.keep()
}

// Puts the clause's latest version in the draft, in place of any wording that it has there.
fn Assessment.adopt(edit self, key: Str, clause: Clause) {
  if clause.is_withdrawn { fail Refusal.adopts_withdrawn_clause }

  var adopted = Condition.standard(clause, clause.causes(@features))
  var had_cause = false
  if @conditions.get(key) is some(was) {
    adopted.position = was.position
    had_cause = was.standing == :triggered and not was.causes.is_empty()
  }

  // If it's this version that takes its last cause away, the assessor has yet to decide about that.
  if not had_cause { adopted.keep() }
  @conditions[key] = adopted
}

// ## Refreshes

spec fn Assessment.has_refreshed(self, before: Assessment, library: Library) -> Bool {
  every key: Text {
    (was, now) = (before.conditions.get(key), @conditions.get(key))
    if library.get(key) is some(clause) {
      is_refreshed(was, now, clause, @features)
    } else {
      now == was
    }
  }
}

spec fn is_due_for_refresh(condition: Condition, clause: Clause) -> Bool {
  is_old = condition.clause_version is some(version) and version < clause.version
  is_old and condition.standing is :triggered | :kept and not clause.is_withdrawn
}

// An outdated condition in the draft takes the latest version's causes, unless that's withdrawn. A
// standard wording takes its words too. Nothing else changes at all.
spec fn is_refreshed(
  before: Condition?,
  after: Condition?,
  clause: Clause,
  features: [Text],
) -> Bool {
  was = before else return after is none
  now = after else return false
  if not is_due_for_refresh(was, clause) { return now == was }

  stays_kept = was.standing == :kept and not is_needed(clause, features)
  has_right_words = if was.is_edited {
    has_same_words(was, now) and now.kept_at_version == was.kept_at_version
  } else {
    is_standard(now, clause) and now.kept_at_version is none
  }

  has_right_words
    and has_exact_causes(now, clause, features)
    and now.position == was.position
    and now.standing == if stays_kept { :kept } else { :triggered }
}

pub spec fn Assessment.has_same_places(self, before: Assessment) -> Bool {
  every key: Text {
    @is_in_draft(key) == before.is_in_draft(key)
      and @conditions.get(key)?.position == before.conditions.get(key)?.position
  }
}

// A condition with no cause is flagged unless they had kept it, and a flagged removal stays so.
spec fn is_still_asked(was: Condition, now: Condition) -> Bool {
  if was.standing == :triggered and now.causes.is_empty() { return now.flag() == :lost_cause }
  (now.flag() == :new_cause) == (was.flag() == :new_cause)
}

spec fn Assessment.has_no_false_cause(self, before: Assessment, library: Library) -> Bool {
  every key, clause in library {
    if before.conditions.get(key) is some(was) and is_due_for_refresh(was, clause) {
      @conditions.get(key) is some(now)
        and has_exact_causes(now, clause, @features)
        and (now.flag() is none) == (is_needed(clause, @features) or was.standing == :kept)
    }
  }
}

fn Assessment.refresh(edit self, library: Library) {
  claim @has_refreshed(old self, library)
  claim @has_no_false_cause(old self, library)

  for key, clause in library {
    invariant every other: Text {
      (was, now) = ((old @conditions).get(other), @conditions.get(other))
      if library.get(other) is some(done) and not _rest.has(other) {
        is_refreshed(was, now, done, @features)
      } else {
        now == was
      }
    }

    if @conditions.get(key) is some(condition) and condition.can_be_refreshed(clause) {
      @conditions[key] = condition.refreshed(clause, clause.causes(@features))
    }
  }
}

// ## Approval

spec fn Assessment.is_ready(self, library: Library) -> Bool {
  @has_sound_references()
    and @is_decided()
    and @is_complete(library)
    and @has_kept_withdrawn(library)
}

spec fn Assessment.has_sound_references(self) -> Bool {
  every _, condition in @conditions {
    not condition.standing.is_in_draft
      or every target in references(condition.wording) { @is_in_draft(target) }
  }
}

spec fn Assessment.is_decided(self) -> Bool {
  every _, condition in @conditions { condition.flag() is none }
}

// Each clause that a feature calls for is in the draft, unless the assessor removed it and it has
// gained no cause since the latest amendment.
spec fn Assessment.is_complete(self, library: Library) -> Bool {
  every key, clause in library {
    not is_needed(clause, @features)
      or @is_in_draft(key)
      or (@conditions.get(key) is some(condition)
        and condition.standing == :removed
        and not has_new_cause(condition, clause, @features))
  }
}

// Each withdrawn clause in the draft has been kept since its latest version was published.
spec fn Assessment.has_kept_withdrawn(self, library: Library) -> Bool {
  every key, clause in library {
    if clause.is_withdrawn and @is_in_draft(key) {
      @conditions.get(key)?.kept_at_version == clause.version
    }
  }
}

// Returns the keys that this condition refers to, and that aren't in the draft.
pub fn Assessment.broken_references(self, condition: Condition) -> List<Text> {
  claim result.is_empty() == every target in references(condition.wording) { @is_in_draft(target) }

  references(condition.wording).filter(target => not @is_in_draft(target))
}

// This happens when a clause is published, or given a trigger, after the latest amendment.
fn Assessment.lacks(self, key: Str, clause: Clause) -> Bool {
  causes = clause.causes(@features)
  if @conditions.get(key) is some(condition) and condition.standing == :removed {
    return causes.any(cause => not condition.causes.has(cause))
  }

  not @is_in_draft(key) and not causes.is_empty()
}

fn Assessment.has_unkept_withdrawn_clause(self, key: Str, clause: Clause) -> Bool {
  condition = @conditions.get(key) else return false
  clause.is_withdrawn
    and condition.standing.is_in_draft
    and condition.kept_at_version != clause.version
}

fn Assessment.approve(edit self, library: Library) {
  claim succeeds == @is_ready(library)
  claim identical(self, Assessment {
    ..old self,
    status: if succeeds { :approved } else { old @status },
  })

  is_broken = @conditions.any((_, condition) => {
    condition.standing.is_in_draft and not @broken_references(condition).is_empty()
  })

  if is_broken { fail Refusal.broken_reference }
  if @conditions.any((_, condition) => condition.flag() is not none) {
    fail Refusal.decision_needed
  }

  missing = library.keys().filter(key => @lacks(key, library[key]))
  if not missing.is_empty() { fail Refusal.clause_missing(missing.sorted()) }

  withdrawn = library.keys().filter(key => @has_unkept_withdrawn_clause(key, library[key]))
  if not withdrawn.is_empty() { fail Refusal.approves_withdrawn_clauses(withdrawn.sorted()) }

  @status = :approved
}

// ## Modifications

// What a modification of this approval starts with. A keep of a withdrawn clause was only for this
// approval, so the record of it is left behind.
pub fn Assessment.for_modification(self) -> Assessment {
  claim result.status == :open
  claim every key: Text { result.conditions.has(key) == @conditions.has(key) }
  claim every key, was in @conditions {
    result.conditions.get(key) == Condition { ..was, kept_at_version: none }
  }

  var inherited = Assessment {}
  for key, condition in @conditions {
    inherited.conditions[key] = Condition { ..condition, kept_at_version: none }
  }

  inherited
}
