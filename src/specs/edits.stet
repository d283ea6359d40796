// The terms in the claims about adding, revising, removing, keeping and adopting a condition.
part of assessment

spec fn edited_key(change: Change) -> Text? {
  match change {
    :revise(key, _) | :remove(key) | :keep(key, _, _) | :adopt(key, _) => key
    :amend(_, _) | :add(_, _, _) | :refresh(_) | :approve(_) | :withdraw => none
  }
}

// The features, and all of every other condition, are as they were.
spec fn Assessment.has_changed_only(self, before: Assessment, key: Text) -> Bool {
  @features == before.features and every other: Text {
    other == key or @conditions.get(other) == before.conditions.get(other)
  }
}

spec fn can_edit(condition: Condition?, change: Change) -> Bool {
  match change {
    :adopt(_, clause) => not clause.is_withdrawn
    :keep(_, some(clause), false) => condition is not none and not clause.is_withdrawn
    :revise(_, _) => condition?.standing.is_in_draft == true
    else => condition is not none
  }
}

spec fn Assessment.sends_unknown_key(self, change: Change) -> Bool {
  change is :add(_, wording, _) | :revise(_, Edit { wording: some(wording), .. })
    and @has_unknown_key(wording)
}

spec fn Assessment.has_unknown_key(self, wording: Str) -> Bool {
  any target in references(wording) { target.starts_with("own-") and not @conditions.has(target) }
}

spec fn is_edited_as_asked(before: Condition?, now: Condition, change: Change) -> Bool {
  is_settled = now.flag() is none
  if change is :adopt(_, clause) {
    loses_cause = now.causes.is_empty() and before is some(was) and is_shown_with_cause(was)
    return is_standard(now, clause)
      and now.standing.is_in_draft
      and is_settled != loses_cause
      and now.position == (before?.position else clause.position)
  }

  was = before else return false
  is_same_otherwise = has_same_words(was, now) and now.position == was.position

  match change {
    :revise(_, parts) => is_revised_as_asked(was, now, parts)
    :remove(_) =>
      now.standing == :removed and is_settled and is_same_otherwise and now.causes == was.causes
    :keep(_, clause, _) => is_kept_as_asked(was, now, clause) and is_settled and is_same_otherwise
    else => false
  }
}

spec fn is_kept_as_asked(was: Condition, now: Condition, clause: Clause?) -> Bool {
  now.kept_at_version == clause?.version
    and now.standing == (if now.causes.is_empty() { :kept } else { :triggered })
    and (clause is not none or now.causes == was.causes)
}

// New words are marked as the assessor's, which is what protects them from then on.
spec fn is_revised_as_asked(was: Condition, now: Condition, parts: Edit) -> Bool {
  now.is_edited == (was.is_edited or now.title != was.title or now.wording != was.wording)
    and now == Condition {
      ..was,
      title: parts.title else was.title,
      wording: parts.wording else was.wording,
      position: parts.position else was.position,
      is_edited: now.is_edited,
    }
}

// It has the causes that the features give now, and if there are any, it goes when they do.
spec fn follows_features(condition: Condition, clause: Clause, features: [Text]) -> Bool {
  has_exact_causes(condition, clause, features)
    and (condition.causes.is_empty() or condition.standing == :triggered)
}

spec fn Assessment.has_room_for_own(self) -> Bool {
  any number in 1..=200 { not @conditions.has("own-{number}") }
}

// The new condition takes a new key, and the others are as they were.
spec fn Assessment.has_added_own(
  self,
  before: Assessment,
  title: Text,
  wording: Text,
  position: Int?,
) -> Bool {
  @conditions.size == before.conditions.size + 1
    and (every key, was in before.conditions { @conditions.get(key) == was })
    and every key, now in @conditions {
      if not before.conditions.has(key) {
        key.starts_with(own_prefix)
          and now.is_edited
          and now.standing == :kept
          and now.title == title
          and now.wording == wording
          and if position is some(asked) {
            now.position == asked
          } else {
            every _, other in before.conditions { other.position < now.position }
          }
      }
    }
}
