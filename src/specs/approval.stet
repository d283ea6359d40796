// The terms in the claims about an approval.
part of assessment

spec fn Assessment.is_ready(self, library: Library) -> Bool {
  @has_sound_references()
    and @is_decided()
    and @is_complete(library)
    and @has_keep_for_each_withdrawn(library)
}

spec fn Assessment.has_sound_references(self) -> Bool {
  every _, condition in @conditions {
    not condition.standing.is_in_draft
      or every target in references(condition.wording) { @is_in_draft(target) }
  }
}

spec fn Assessment.is_decided(self) -> Bool {
  every _, condition in @conditions { condition.flag() is none }
}

// Each clause that a feature calls for is in the draft, unless the assessor removed it and it has
// gained no cause since the latest amendment.
spec fn Assessment.is_complete(self, library: Library) -> Bool {
  every key, clause in library {
    not is_needed(clause, @features)
      or @is_in_draft(key)
      or (@conditions.get(key) is some(condition)
        and condition.standing == :removed
        and not has_new_cause(condition, clause, @features))
  }
}

// Each withdrawn clause in the draft has been kept since its latest version was published.
spec fn Assessment.has_keep_for_each_withdrawn(self, library: Library) -> Bool {
  every key, clause in library {
    if clause.is_withdrawn and @is_in_draft(key) {
      @conditions.get(key)?.kept_at_version == clause.version
    }
  }
}

// ## Backstops
// These say what must never be in an approval. They overlap `is_ready` on purpose, and use none of
// its terms.

spec fn Assessment.cites_only_what_is_imposed(self) -> Bool {
  every _, source in @conditions {
    if source.standing is :triggered | :kept and is_well_formed(source.wording) {
      every key: Text {
        not cites(source.wording, key) or @conditions.get(key)?.standing is some(:triggered | :kept)
      }
    }
  }
}

spec fn Assessment.imposes_withdrawn_only_by_choice(self, library: Library) -> Bool {
  every key, condition in @conditions {
    if condition.standing is :triggered | :kept and library.get(key) is some(clause) {
      not clause.is_withdrawn or condition.kept_at_version == clause.version
    }
  }
}
