// The terms in the claims about an amendment.
part of assessment

spec fn Assessment.has_amended(self, before: Assessment, library: Library) -> Bool {
  @has_needed_clauses(before, library)
    and @has_retired_unneeded(before, library)
    and @has_added_only_needed(before, library)
    and @has_flagged_new_causes(before, library)
    and @has_right_flags(before, library)
    and @has_preserved_work(before)
    and @is_complete(library)
}

// While any feature calls for a clause, it's in the draft, unless the assessor had removed it.
spec fn Assessment.has_needed_clauses(self, before: Assessment, library: Library) -> Bool {
  every key, clause in library {
    if is_needed(clause, @features) {
      @conditions.get(key)?.standing == :triggered
        or before.conditions.get(key)?.standing == :removed
    }
  }
}

// A condition whose last cause is gone is retired, or flagged if the assessor edited it.
spec fn Assessment.has_retired_unneeded(self, before: Assessment, library: Library) -> Bool {
  every key, was in before.conditions {
    if was.standing == :triggered
        and library.get(key) is some(clause)
        and not is_needed(clause, @features) {
      @conditions.get(key) is some(now)
        and if was.is_edited { now.flag() == :lost_cause } else { now.standing == :retired }
    }
  }
}

// Nothing enters the draft without a cause, or in an old version.
spec fn Assessment.has_added_only_needed(self, before: Assessment, library: Library) -> Bool {
  every key, now in @conditions {
    if now.standing.is_in_draft and not before.is_in_draft(key) {
      library.get(key) is some(clause)
        and is_needed(clause, @features)
        and (before.conditions.get(key)?.is_edited == true or is_standard(now, clause))
    }
  }
}

// The assessor is asked again about a clause that they removed, if it gains a cause.
spec fn Assessment.has_flagged_new_causes(self, before: Assessment, library: Library) -> Bool {
  every key, was in before.conditions {
    if was.standing == :removed
        and library.get(key) is some(clause)
        and has_new_cause(was, clause, @features) {
      @conditions.get(key) is some(now) and now.flag() == :new_cause
    }
  }
}

spec fn has_new_cause(condition: Condition, clause: Clause, features: [Text]) -> Bool {
  not clause.is_withdrawn and any feature in features {
    clause.triggers.has(feature) and not condition.causes.has(feature)
  }
}

// A flag that's waiting isn't dropped, and none is raised without a reason.
spec fn Assessment.has_right_flags(self, before: Assessment, library: Library) -> Bool {
  every key, now in @conditions {
    was = before.conditions.get(key)
    if library.get(key) is some(clause) {
      has_right_flag(was, now, clause, @features)
    } else {
      was == now
    }
  }
}

spec fn has_right_flag(
  before: Condition?,
  now: Condition,
  clause: Clause,
  features: [Text],
) -> Bool {
  if not has_exact_causes(now, clause, features) { return false }
  was = before else return now.flag() is none
  if was.standing == :removed {
    // It's flagged for each cause, except those that it has had ever since it was removed.
    return now.standing == :removed and every cause in now.causes {
      now.waived_causes.has(cause) == (was.waived_causes.has(cause) and was.causes.has(cause))
    }
  }

  is_undecided = was.standing == :triggered and was.is_edited and not is_needed(clause, features)
  if is_undecided { now.flag() == :lost_cause } else { now.flag() is none }
}

// The assessor loses none of their work.
spec fn Assessment.has_preserved_work(self, before: Assessment) -> Bool {
  every key, was in before.conditions {
    @conditions.get(key) is some(now) and preserves_work(was, now)
  }
}

spec fn preserves_work(was: Condition, now: Condition) -> Bool {
  is_theirs = was.standing == :kept or (was.is_edited and was.standing.is_in_draft)
  preserves_wording(was, now)
    and (was.standing == :retired
      or (has_same_words(was, now) and now.kept_at_version == was.kept_at_version))
    and now.position == was.position
    and (not is_theirs or now.standing.is_in_draft)
    and (was.standing != :removed or now.standing == :removed)
}

// What `amend` claims, for one clause.
spec fn is_regenerated(
  before: Condition?,
  after: Condition?,
  clause: Clause,
  features: [Text],
) -> Bool {
  is_called_for = is_needed(clause, features)
  now = after else return before is none and not is_called_for
  if not has_right_flag(before, now, clause, features) { return false }
  if not records_no_keep(before, now) { return false }
  was = before else return is_called_for and now.standing == :triggered and is_standard(now, clause)
  if not preserves_work(was, now) or has_new_cause(now, clause, features) { return false }
  if was.standing == :removed and has_new_cause(was, clause, features) {
    return now.flag() == :new_cause
  }

  if is_called_for and was.standing == :retired and not was.is_edited {
    return now.standing == :triggered and is_standard(now, clause)
  }

  if is_called_for {
    return now.standing == :triggered or was.standing == :removed
  }

  if was.standing != :triggered { return now.standing == was.standing }
  if was.is_edited { now.flag() == :lost_cause } else { now.standing == :retired }
}
