// The terms in the claims about a refresh.
part of assessment

spec fn Assessment.has_refreshed(self, before: Assessment, library: Library) -> Bool {
  every key: Text {
    (was, now) = (before.conditions.get(key), @conditions.get(key))
    if library.get(key) is some(clause) {
      is_refreshed(was, now, clause, @features)
    } else {
      now == was
    }
  }
}

spec fn is_due_for_refresh(condition: Condition, clause: Clause) -> Bool {
  is_old = condition.clause_version is some(version) and version < clause.version
  is_old and condition.standing is :triggered | :kept and not clause.is_withdrawn
}

// An outdated condition in the draft takes the latest version's causes, unless that's withdrawn. A
// standard wording takes its words too. Nothing else changes at all.
spec fn is_refreshed(
  before: Condition?,
  after: Condition?,
  clause: Clause,
  features: [Text],
) -> Bool {
  was = before else return after is none
  now = after else return false
  if not is_due_for_refresh(was, clause) { return now == was }

  stays_kept = was.standing == :kept and not is_needed(clause, features)
  has_right_words = if was.is_edited {
    has_same_words(was, now) and now.kept_at_version == was.kept_at_version
  } else {
    is_standard(now, clause) and now.kept_at_version is none
  }

  has_right_words
    and has_exact_causes(now, clause, features)
    and now.position == was.position
    and now.standing == if stays_kept { :kept } else { :triggered }
}

pub spec fn Assessment.has_same_places(self, before: Assessment) -> Bool {
  every key: Text {
    @is_in_draft(key) == before.is_in_draft(key)
      and @conditions.get(key)?.position == before.conditions.get(key)?.position
  }
}

// A condition with no cause is flagged unless they had kept it, and a flagged removal stays so.
spec fn is_still_asked(was: Condition, now: Condition) -> Bool {
  if was.standing == :triggered and now.causes.is_empty() { return now.flag() == :lost_cause }
  (now.flag() == :new_cause) == (was.flag() == :new_cause)
}
