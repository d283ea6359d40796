// One condition of an application, and what a change in the proposal's features does to it.
import json { Json }
import sql { Row }

// The latest version of a standard clause. `triggers` are the keys of the features that call for
// it.
pub data Clause {
  version: Int,
  title: Text,
  wording: Text,
  position: Int,
  triggers: List<Text>,
  is_withdrawn: Bool = false,
}

pub Clause is Json
pub Clause is Row

// Returns those of a proposal's features that call for this clause.
pub fn Clause.causes(self, features: [Text]) -> List<Text> {
  claim every feature: Text {
    result.has(feature) == (not @is_withdrawn and @triggers.has(feature) and features.has(feature))
  }

  @triggers.filter(trigger => not @is_withdrawn and features.has(trigger))
}

// Whether a condition in that version is outdated. One of the assessor's own has none, so never is.
pub fn Clause.outdates(self, version: Int?) -> Bool { version is some(used) and used < @version }

// `triggered` and `retired` follow from the features. `kept` and `removed` are the assessor's
// choice, and a condition of their own is always one of those.
pub table Standing | is_in_draft: Bool {
  triggered        | true
  kept             | true
  retired          | false
  removed          | false
}

pub Standing is Json
pub Standing is Row

// A condition is never deleted, so its wording survives and a reference to it can be mended by
// bringing it back.
pub data Condition {
  title: Text,
  wording: Text,
  position: Int,
  clause_version: Int?,  // This is none for a condition of the assessor's own.
  is_edited: Bool,       // The assessor wrote its title or its wording.
  standing: Standing,
  causes: List<Text> = [],
  waived_causes: List<Text> = [],  // The causes that the assessor knew of when they removed it.
  kept_at_version: Int? = none,    // Its clause's latest version when the assessor last kept it.
}

pub Condition is Row

pub fn Condition.standard(clause: Clause, take causes: List<Text>) -> Condition {
  Condition {
    title: clause.title,
    wording: clause.wording,
    position: clause.position,
    clause_version: clause.version,
    is_edited: false,
    standing: :triggered,
    causes,
  }
}

// Why a condition needs the assessor's decision.
pub type Flag = lost_cause | new_cause
pub Flag is Json

// A flag isn't stored, so it goes by itself when a later amendment undoes what raised it.
pub fn Condition.flag(self) -> Flag? {
  // The claims about amendments and approvals go by this, so it has claims of its own.
  claim (result == :lost_cause) == (@standing == :triggered and @causes.is_empty())
  claim (result == :new_cause)
    == (@standing == :removed and any cause in @causes { not @waived_causes.has(cause) })

  match @standing {
    :triggered if @causes.is_empty() => :lost_cause
    :removed if @causes.any(cause => not @waived_causes.has(cause)) => :new_cause
    :triggered | :kept | :retired | :removed => none
  }
}

// Returns what this condition becomes when the features that call for its clause are `causes`.
pub fn Condition.regenerated(self, clause: Clause, causes: List<Text>) -> Condition {
  claim result.causes == causes and result.position == @position
  claim result.is_edited == @is_edited
  claim if @is_edited or @standing != :retired {
    result.title == @title and result.wording == @wording
  }

  // Only the assessor removes a condition or puts it back.
  claim (result.standing == :removed) == (@standing == :removed)
  claim if @standing != :removed and not causes.is_empty() { result.standing == :triggered }

  claim if @standing == :triggered and causes.is_empty() {
    if @is_edited { result.flag() == :lost_cause } else { result.standing == :retired }
  }

  claim if @standing == :removed and causes.any(cause => not @causes.has(cause)) {
    result.flag() == :new_cause
  }

  if @standing == :retired and not @is_edited and not causes.is_empty() {
    return Condition { ..Condition.standard(clause, causes), position: @position }
  }

  Condition {
    ..self,
    standing: next_standing(@standing, not causes.is_empty(), @is_edited),
    // A feature that goes and comes back may be a different one, so its waiver doesn't last.
    waived_causes: @waived_causes.filter(cause => @causes.has(cause)),
    causes,
  }
}

table next_standing(standing: Standing, has_cause: Bool, is_edited: Bool) -> Standing {
  :removed   | _     | _     => :removed
  _          | true  | _     => :triggered
  :triggered | false | true  => :triggered
  :triggered | false | false => :retired
  :kept      | false | _     => :kept
  :retired   | false | _     => :retired
}

pub fn Condition.can_be_refreshed(self, clause: Clause) -> Bool {
  clause.outdates(@clause_version) and @standing.is_in_draft and not clause.is_withdrawn
}

// Returns this condition brought up to its clause's latest version. Unlike adopting, that decides
// nothing, so with no cause it's flagged unless the assessor had already kept it with none.
pub fn Condition.refreshed(self, clause: Clause, causes: List<Text>) -> Condition {
  standing = if causes.is_empty() { @standing } else { Standing.triggered }

  // An assessor's words are only replaced when they adopt that very clause.
  if @is_edited { return Condition { ..self, standing, causes } }
  Condition { ..Condition.standard(clause, causes), position: @position, standing }
}

// Puts it in the draft, or confirms that it stays there.
pub fn Condition.keep(edit self) {
  claim @standing.is_in_draft and @flag() is none
  claim @causes.is_empty() or @standing == :triggered

  @standing = if @causes.is_empty() { :kept } else { :triggered }
  @waived_causes = []
}

pub fn Condition.remove(edit self) {
  claim not @standing.is_in_draft and @flag() is none

  @standing = :removed
  @waived_causes = @causes
}
