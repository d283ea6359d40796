# Notes

## Open questions
None.

## What must always hold
1. An assessor's wording is never overwritten automatically.
2. A clause triggered by several features appears once, and stays until the last of them is gone.
3. An amendment never takes out a condition that the assessor edited or added, and never puts back
   one that they removed. It asks for a decision, and the approval waits for that.
4. No approval is issued while one of its conditions refers to a removed condition.
5. A draft is numbered from 1 with no gaps, and a reference shows the number of the condition that
   it means.
6. An approval never changes once it's issued.
7. No approval has a withdrawn clause in it unless its assessor chose to keep it after the
   withdrawal.
8. Withdrawing a clause never overwrites or takes out an assessor's own words.
9. A development that has been approved has exactly one approval in force, and at most one open
   modification, even when requests race.
10. A modification's `changes` names every condition that would read differently to the applicant
    than in the approval that it modifies, and no condition that's unchanged.
11. Modifying an approval changes nothing in it, and loses none of the assessor's words or removals.
12. A refresh never adds a condition to the draft, takes one out, or changes its number.
13. Straight after a refresh, `still_outdated` names exactly the clauses that the report of outdated
    clauses lists for that application.
14. Straight after a keep, that condition's causes are exactly the proposal's features that call for
    its clause.
15. A withdrawn clause is reinstated, or kept, only by a request that says so in as many words.

## Other rules
- A draft is ordered by `position`, and then by key. An assessor's own condition that's sent with
  none is put 10 after the last, and a clause that's added later may come after it. Moving a
  condition isn't a rewording, so it doesn't stop it from being retired.
- A position that's sent is from 0 to 1,000,000,000. One that's chosen for the assessor can be past
  that, so a `PATCH` also accepts the position that the condition already has.
- Any change to a clause makes a new version, even to its position. Sending it unchanged doesn't.
- A clause that's sent with a null for `is_withdrawn` gets 400.
- A clause's new position doesn't move a condition that an application already has, even if the
  assessor adopts the new version or refreshes the draft.
- A clause that's outdated but not withdrawn doesn't stop an approval, even if its triggers have
  narrowed.
- An amendment doesn't update the wording of a condition that's in the draft. It keeps its version
  until the assessor adopts the new one or refreshes the draft.
- A refresh isn't a decision. A condition that has no cause after it is flagged, unless the assessor
  had kept it with none. One that gains a cause loses its flag, and follows the features from then on.
- A refresh doesn't keep a withdrawn clause, or undo a keep of one. Either way it's still outdated.
- A removal is preserved: the clause stays out, and is flagged if an amendment gives it a new cause.
- An amendment goes by the latest triggers. A withdrawn clause has none, and can't be adopted.
- Any new version of a withdrawn clause has to be kept again, even one that only changes its words.
  A keep that was saved before the program recorded their versions doesn't count. One that was saved
  before it had to say `even_if_withdrawn` does.
- A keep of a withdrawn clause outlasts a handover, but a modification doesn't inherit it. The clause
  stays in the modification's draft, and has to be kept again.
- A keep's refusals come in this order: 404 for the application, `stale_revision`, `closed`, 404 for
  the condition, 400 for `even_if_withdrawn`, and `clause_withdrawn`.
- An approval's refusals come in this order: `broken_reference`, `decision_needed`, `clause_missing`
  and `clause_withdrawn`. The last two messages end with their clauses' keys, in order of key.
- If the library has come to call for a clause since the last amendment, the approval is refused
  until the features are sent again. That includes a new cause for a clause that was removed.
- A reworded condition is outdated until the assessor adopts the new version, even if its words are
  the same as the clause's. They can then reword that, and their earlier words are in the earlier
  revisions.
- A condition that's out of the draft can't be revised until it's kept.
- A clause can only refer to clauses that have been published. An assessor's wording can name any
  key but an `own-` one that the application lacks. One that isn't in the draft shows as
  `[missing: key]`.
- `unknown_condition` comes after an edit's other refusals, and its message ends with each unknown
  key, in order of key. A saved wording is only checked for it if it's sent again, even unchanged.
  Until then, an unknown `own-` key in it goes to the condition that's added with that key.
- A number counts as typed if it follows the word "condition", as in "condition no. 3" or "condition
  (3)", or is in a list after it, as in "conditions [[fence]] and 3". That also refuses "in good
  condition 24 hours a day", which needs `[[=24]]`. That's the whole check, with the limits that
  README.md gives. Words that are already saved aren't checked again.
- A feature that managers haven't listed is refused.
- An application's reference is unique. It can't be corrected, or used again after a withdrawal.
- References that differ only in the case of A to Z, or in spaces at either end, are the same. A tab
  or a no-break space isn't a space here, and references that differ by an invisible character are
  different. Each is shown as it was sent, and duplicates from before this rule still work.
- An account's name can't be blank.
- Managers are trusted with assessors' tokens. A manager who issues one is shown it, and a change
  that's made with it is recorded as the assessor's.
- Whoever lodges an application is its assessor. Anyone else's change gets 404, even a manager's.
- An approval is modified by its own assessor or a manager. Anyone else gets 404, even the assessor
  of another application in the development.
- A modification's refusals come in this order: 404, `unknown_feature`, `not_approved`, `superseded`,
  `modification_open` and `reference_taken`.
- An assessor may be able to tell that another's application exists, but learns nothing of what's
  done to it, unless they have one in the same development. Then they can read its approval, and can
  tell whether a modification is open.
- That access ends if their only application in the development is handed to someone else. It
  goes on if that application is a modification that has been withdrawn.
- The quotas are 1,000 clauses, 200 features for a proposal or a clause, 200 conditions of the
  assessor's own for an application (counting removed and inherited ones), and 8,000 bytes for a
  wording.
- Revisions and modifications have no quota. Each saves the whole draft, even if nothing changed.
