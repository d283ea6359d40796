// The terms in the claims about an approval.
part of assessment

spec fn Assessment.is_ready(self, library: Library) -> Bool {
  @has_sound_references()
    and @is_decided()
    and @is_complete(library)
    and @has_keep_for_each_withdrawn(library)
}

spec fn Assessment.has_sound_references(self) -> Bool {
  every _, condition in @conditions {
    not condition.standing.is_in_draft
      or every target in references(condition.wording) { @is_in_draft(target) }
  }
}

spec fn Assessment.is_decided(self) -> Bool {
  every _, condition in @conditions { condition.flag() is none }
}

// Each clause that a feature calls for is in the draft, unless the assessor removed it and it has
// gained no cause since the latest amendment.
spec fn Assessment.is_complete(self, library: Library) -> Bool {
  every key, clause in library {
    not is_needed(clause, @features)
      or @is_in_draft(key)
      or (@conditions.get(key) is some(condition)
        and condition.standing == :removed
        and not has_new_cause(condition, clause, @features))
  }
}

// Each withdrawn clause in the draft has been kept since its latest version was published.
spec fn Assessment.has_keep_for_each_withdrawn(self, library: Library) -> Bool {
  every key, clause in library {
    if clause.is_withdrawn and @is_in_draft(key) {
      @conditions.get(key)?.kept_at_version == clause.version
    }
  }
}
