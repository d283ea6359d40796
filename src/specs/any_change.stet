// The terms in the claims that hold of every change, and those that several kinds share.
part of assessment

// No condition is deleted, and the assessor's words only change when they ask for that.
spec fn Assessment.has_preserved_wordings(self, before: Assessment, change: Change) -> Bool {
  every key, was in before.conditions {
    @conditions.get(key) is some(now) and (rewords(change, key) or preserves_wording(was, now))
  }
}

// Whether the assessor asks for this condition's words to be replaced.
spec fn rewords(change: Change, key: Text) -> Bool {
  match change {
    :revise(named, parts) => named == key and (parts.title is not none or parts.wording is not none)
    :adopt(named, _) => named == key
    else => false
  }
}

spec fn preserves_wording(was: Condition, now: Condition) -> Bool {
  not was.is_edited or has_same_words(was, now)
}

// A `kept` condition is exempt from being retired, so one only becomes that if the assessor wants
// it with no cause. If they last saw it in the draft with a cause, only a keep says that they do.
spec fn Assessment.has_exempted_only_as_asked(self, before: Assessment, change: Change) -> Bool {
  every key, now in @conditions {
    was = before.conditions.get(key)
    if now.standing == :kept and was?.standing != :kept {
      is_wanted = wants_without_cause(change, key, @features)
      if was is some(shown) and is_shown_with_cause(shown) {
        is_wanted and change is :keep(_, some(_), _)
      } else {
        is_wanted or change is :add(_, _, _)
      }
    }
  }
}

// Whether the assessor chooses to have this condition, though no feature calls for it.
spec fn wants_without_cause(change: Change, key: Text, features: [Text]) -> Bool {
  match change {
    :keep(named, none, _) => named == key
    :keep(named, some(clause), _) | :adopt(named, clause) =>
      named == key and not is_needed(clause, features)
    else => false
  }
}

// Only the assessor's request to keep that very condition is recorded as one. If its clause is
// withdrawn, the request has to say so.
spec fn Assessment.has_recorded_only_asked_keeps(self, before: Assessment, change: Change) -> Bool {
  every key, now in @conditions {
    records_no_keep(before.conditions.get(key), now)
      or (change is :keep(named, clause, even_if_withdrawn)
        and named == key
        and (even_if_withdrawn or clause?.is_withdrawn != true)
        and now.kept_at_version == clause?.version)
  }
}

spec fn records_no_keep(before: Condition?, now: Condition) -> Bool {
  now.kept_at_version is none or now.kept_at_version == before?.kept_at_version
}

// An assessor's new words only cite own keys that were already there, so a condition that's added
// later never takes over one of their references.
spec fn Assessment.has_cited_only_known_own_keys(self, before: Assessment) -> Bool {
  every key, now in @conditions {
    if now.is_edited and now.wording != before.conditions.get(key)?.wording {
      not is_well_formed(now.wording) or every target: Text {
        if cites(now.wording, target) and target.starts_with("own-") {
          before.conditions.has(target)
        }
      }
    }
  }
}

// ## Shared terms

spec fn is_needed(clause: Clause, features: [Text]) -> Bool {
  not clause.is_withdrawn and any feature in features { clause.triggers.has(feature) }
}

spec fn is_standard(condition: Condition, clause: Clause) -> Bool {
  not condition.is_edited
    and condition.clause_version == clause.version
    and condition.title == clause.title
    and condition.wording == clause.wording
}

spec fn has_exact_causes(condition: Condition, clause: Clause, features: [Text]) -> Bool {
  every feature: Text {
    condition.causes.has(feature)
      == (not clause.is_withdrawn and clause.triggers.has(feature) and features.has(feature))
  }
}

spec fn has_same_words(was: Condition, now: Condition) -> Bool {
  now.title == was.title
    and now.wording == was.wording
    and now.is_edited == was.is_edited
    and now.clause_version == was.clause_version
}

spec fn is_shown_with_cause(condition: Condition) -> Bool {
  condition.standing == :triggered and not condition.causes.is_empty()
}
