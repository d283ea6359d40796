// An application's features and conditions, and every way in which they change.
import ./conditions { Clause, Condition }

// Every standard clause, by its key. A clause is withdrawn and never deleted, so its key stays.
pub type Library = Map<Text, Clause>

pub data Assessment {
  features: List<Text> = [],
  // A condition that comes from a clause has that clause's key, so it can't be here twice.
  conditions: Map<Text, Condition> = Map(),
}

pub fn Assessment.is_in_draft(self, key: Str) -> Bool {
  @conditions.get(key) is some(condition) and condition.standing.is_in_draft
}

spec fn is_needed(clause: Clause, features: [Text]) -> Bool {
  not clause.is_withdrawn and any feature in features { clause.triggers.has(feature) }
}

fn Assessment.amend(edit self, features: [Text], library: Library) {
  claim @features == features

  // While any feature calls for a clause, it's in the draft, unless the assessor had removed it.
  claim every key, clause in library {
    if is_needed(clause, features) {
      @is_in_draft(key) or (old @conditions).get(key)?.standing == :removed
    }
  }

  // When the last of those is gone, it's retired, or flagged if the assessor edited it.
  claim every key, was in old @conditions {
    if was.standing == :triggered
        and library.get(key) is some(clause)
        and not is_needed(clause, features) {
      @conditions.get(key) is some(now)
        and if was.is_edited { now.flag() == :lost_cause } else { now.standing == :retired }
    }
  }

  // Nothing enters the draft without a cause.
  claim every key: Text {
    if @is_in_draft(key) and not (old self).is_in_draft(key) {
      library.get(key) is some(clause) and is_needed(clause, features)
    }
  }

  // The assessor loses none of their work.
  claim every key, was in old @conditions {
    @conditions.get(key) is some(now) and keeps_work(was, now)
  }

  @features = features
  for key, clause in library {
    invariant every other: Text {
      (was, now) = ((old @conditions).get(other), @conditions.get(other))
      if library.get(other) is some(done) and not _rest.has(other) {
        is_regenerated(was, now, is_needed(done, features))
      } else {
        now == was
      }
    }

    causes = clause.causes(features)
    prove causes.is_empty() == not is_needed(clause, features)
    if @conditions.get(key) is some(condition) {
      @conditions[key] = condition.regenerated(clause, causes)
    } else if not causes.is_empty() {
      @conditions[key] = Condition.standard(clause, causes)
    }
  }
}

// What `amend` claims, for one clause.
spec fn is_regenerated(before: Condition?, after: Condition?, is_called_for: Bool) -> Bool {
  now = after else return before is none and not is_called_for
  was = before else return is_called_for and now.standing.is_in_draft
  if not keeps_work(was, now) { return false }
  if is_called_for { return now.standing.is_in_draft or was.standing == :removed }
  if was.standing != :triggered { return now.standing == was.standing }
  if was.is_edited { now.flag() == :lost_cause } else { now.standing == :retired }
}

spec fn keeps_wording(was: Condition, now: Condition) -> Bool {
  not was.is_edited or (now.is_edited and now.title == was.title and now.wording == was.wording)
}

spec fn keeps_work(was: Condition, now: Condition) -> Bool {
  is_theirs = was.standing == :kept or (was.is_edited and was.standing.is_in_draft)
  keeps_wording(was, now)
    and (not is_theirs or now.standing.is_in_draft)
    and (was.standing != :removed or now.standing == :removed)
}
