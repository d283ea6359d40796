// The terms in the claims that hold of every change, and those that several kinds share.
part of assessment

spec fn is_needed(clause: Clause, features: [Text]) -> Bool {
  not clause.is_withdrawn and any feature in features { clause.triggers.has(feature) }
}

spec fn is_standard(condition: Condition, clause: Clause) -> Bool {
  not condition.is_edited
    and condition.clause_version == clause.version
    and condition.title == clause.title
    and condition.wording == clause.wording
}

spec fn has_exact_causes(condition: Condition, clause: Clause, features: [Text]) -> Bool {
  every feature: Text {
    condition.causes.has(feature)
      == (not clause.is_withdrawn and clause.triggers.has(feature) and features.has(feature))
  }
}

spec fn has_same_words(was: Condition, now: Condition) -> Bool {
  now.title == was.title
    and now.wording == was.wording
    and now.is_edited == was.is_edited
    and now.clause_version == was.clause_version
}

spec fn is_shown_with_cause(condition: Condition) -> Bool {
  condition.standing == :triggered and not condition.causes.is_empty()
}

// Whether the assessor asks for this condition's words to be replaced.
spec fn rewords(change: Change, key: Text) -> Bool {
  match change {
    :revise(named, parts) => named == key and (parts.title is not none or parts.wording is not none)
    :adopt(named, _) => named == key
    else => false
  }
}

spec fn preserves_wording(was: Condition, now: Condition) -> Bool {
  not was.is_edited or has_same_words(was, now)
}

// Whether the assessor chooses to have this condition, though no feature calls for it.
spec fn wants_without_cause(change: Change, key: Text, features: [Text]) -> Bool {
  match change {
    :keep(named, none, _) => named == key
    :keep(named, some(clause), _) | :adopt(named, clause) =>
      named == key and not is_needed(clause, features)
    else => false
  }
}

spec fn records_no_keep(before: Condition?, now: Condition) -> Bool {
  now.kept_at_version is none or now.kept_at_version == before?.kept_at_version
}
