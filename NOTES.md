# Notes

## Open questions
- Should a keep of a withdrawn clause outlast a handover? It does, like every other decision of the
  earlier assessor's, so the new one can issue the approval without keeping it again.

## What must always hold
1. An assessor's wording is never overwritten automatically.
2. A clause triggered by several features appears once, and stays until the last of them is gone.
3. An amendment never takes out a condition that the assessor edited or added, and never puts back
   one that they removed. It asks for a decision, and the approval waits for that.
4. No approval is issued while one of its conditions refers to a removed condition.
5. A draft is numbered from 1 with no gaps, and a reference shows the number of the condition that
   it means.
6. An approval never changes once it's issued.
7. No approval has a withdrawn clause in it unless its assessor chose to keep it after the
   withdrawal.
8. Withdrawing a clause never overwrites or takes out an assessor's own words.

## Other rules
- A draft is ordered by `position`, and then by key. An assessor's own condition that's sent with
  none is put 10 after the last, and a clause that's added later may come after it. Moving a
  condition isn't a rewording, so it doesn't stop it from being retired.
- A position that's sent is from 0 to 1,000,000,000. One that's chosen for the assessor can be past
  that, so a `PATCH` also accepts the position that the condition already has.
- Any change to a clause makes a new version, even to its position. Sending it unchanged doesn't.
- A clause's new position doesn't move a condition that an application already has, even if the
  assessor adopts the new version.
- A clause that's outdated but not withdrawn doesn't stop an approval, even if its triggers have
  narrowed.
- An amendment doesn't update the wording of a condition that's in the draft. It keeps its version
  until the assessor adopts the new one.
- A removal is preserved: the clause stays out, and is flagged if an amendment gives it a new cause.
- An amendment goes by the latest triggers. A withdrawn clause has none, and can't be adopted.
- Any new version of a withdrawn clause has to be kept again, even one that only changes its words.
  A keep that was saved before the program recorded their versions doesn't count.
- An approval's refusals come in this order: `broken_reference`, `decision_needed`, `clause_missing`
  and `clause_withdrawn`. The last two messages end with their clauses' keys, in order of key.
- If the library has come to call for a clause since the last amendment, the approval is refused
  until the features are sent again. That includes a new cause for a clause that was removed.
- A reworded condition is outdated until the assessor adopts the new version. They can then reword
  that, and their earlier words are in the earlier revisions.
- A condition that's out of the draft can't be revised until it's kept.
- A clause can only refer to clauses that have been published. An assessor's wording can name any
  key, and one that isn't in the draft shows as `[missing: key]`.
- A number counts as typed if it follows the word "condition", as in "condition no. 3" or "condition
  (3)", or is in a list after it, as in "conditions [[fence]] and 3". That also refuses "in good
  condition 24 hours a day", which needs `[[=24]]`. That's the whole check, with the limit that
  README.md gives. Words that are already saved aren't checked again.
- A feature that managers haven't listed is refused.
- An application's reference is unique. It can't be corrected, or used again after a withdrawal.
- References that differ only in the case of A to Z, or in spaces at either end, are the same. A tab
  or a no-break space isn't a space here. Each is shown as it was sent, and duplicates from before
  this rule still work.
- An account's name can't be blank.
- Whoever lodges an application is its assessor. Anyone else's change gets 404, even a manager's.
- An assessor may be able to tell that another's application exists, but learns nothing of what's
  done to it.
- The quotas are 1,000 clauses, 200 features for a proposal or a clause, 200 conditions of the
  assessor's own for an application (counting removed ones), and 8,000 bytes for a wording.
- Revisions have no quota. Each saves the whole draft, even if nothing changed.
