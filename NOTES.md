# Notes

## Open questions
None.

## What must always hold
1. An assessor's words are never overwritten or taken out automatically, even if their clause is
   withdrawn. Nor is a condition that they removed put back. An amendment asks for a decision
   instead, and the approval waits for that.
2. A clause triggered by several features appears once, and stays until the last of them is gone.
3. No approval is issued while one of its conditions refers to a removed condition.
4. A draft is numbered from 1 with no gaps, and a reference shows the number of the condition that
   it means.
5. An approval never changes once it's issued. A modification starts from a copy, and loses none of
   the assessor's words or removals.
6. A withdrawn clause is reinstated, or kept, only by a request that says so in as many words. No
   approval has one unless its assessor kept it after the withdrawal.
7. A development that has been approved has exactly one approval in force, and at most one open
   modification, even when requests race.
8. A modification's `changes` names every condition that would read differently to the applicant
   than in the approval that it modifies, and no condition that's unchanged.
9. A refresh never adds a condition to the draft, takes one out, or changes its number.
10. Straight after a refresh, `still_outdated` names exactly the clauses that the report of outdated
    clauses lists for that application.
11. Straight after a keep, that condition's causes are exactly the proposal's features that call for
    its clause.

## Other rules

### Order and positions
- A draft is ordered by `position`, and then by key. An assessor's own condition that's sent with
  none is put 10 after the last, and a clause that's added later may come after it.
- Moving a condition isn't a rewording, so it doesn't stop it from being retired.
- A position that's sent is from 0 to 1,000,000,000. One that's chosen for the assessor can be past
  that, so a `PATCH` also accepts the position that the condition already has.
- A clause's new position doesn't move a condition that an application already has, even if the
  assessor adopts the new version.

### Clauses and their versions
- Any change to a clause makes a new version, even to its position. Sending it unchanged doesn't.
- A clause that's sent with a null for `is_withdrawn` gets 400.
- A proposal or a clause can only have features that managers have listed.
- An amendment goes by the latest triggers, and no feature calls for a withdrawn clause.
- A condition in the draft has the same version until the assessor adopts the new one or refreshes
  the draft. If they reworded it, it's outdated until they adopt, even if its words are the clause's.
- A condition that gains a cause in a refresh loses its flag, and follows the features from then on.
- A clause that's outdated but not withdrawn doesn't stop an approval, even if its triggers have
  narrowed.
- If the library has come to call for a clause since the last amendment, the approval is refused
  until the features are sent again. That includes a new cause for a clause that was removed.
- A draft doesn't mark its withdrawn clauses. The report of outdated clauses does.
- A keep of a withdrawn clause outlasts a handover. One that was saved without the clause's version,
  as the earliest were, doesn't count.

### Wordings
- A condition that's out of the draft can't be revised until it's kept.
- A clause can only refer to itself and to clauses that have been published. An assessor's wording
  can name a clause that hasn't been.
- A number counts as typed if it follows the word "condition", as in "condition no. 3" or "condition
  (3)", or is in a list after it, as in "conditions [[fence]] and 3". That also refuses "in good
  condition 24 hours a day", which needs `[[=24]]`.
- A wording is checked each time that it's sent, even unchanged, and at no other time. So an unknown
  `own-` key in one that's already saved goes to the condition that's later added with that key.

### The order of refusals
- A keep's are 404 for the application, `stale_revision`, `closed`, 404 for the condition, 400 for
  `even_if_withdrawn`, and `clause_withdrawn`.
- An approval's are `broken_reference`, `decision_needed`, `clause_missing` and `clause_withdrawn`.
- A modification's are 404, `unknown_feature`, `not_approved`, `superseded`, `modification_open` and
  `reference_taken`.
- `unknown_condition` comes after an edit's other refusals.
- The message of `unknown_condition`, `clause_missing` or an approval's `clause_withdrawn` ends with
  each key at fault, in order of key.

### An application's reference
- It's unique. It can't be corrected, or used again after a withdrawal.
- References that differ only in the case of A to Z, or in spaces at either end, are the same. A tab
  or a no-break space isn't a space here, and references that differ by an invisible character are
  different. Each is shown as it was sent.

### People
- An account's name can't be blank.
- Managers are trusted with assessors' tokens. A manager who issues one is shown it, and a change
  that's made with it is recorded as the assessor's.
- Whoever lodges an application is its assessor. Anyone else's change gets 404, even a manager's.
  So does a modification by anyone but the approval's own assessor or a manager.
- An assessor may be able to tell that another's application exists, but learns nothing of what's
  done to it, unless they have one in the same development. Then they can read its approval, and can
  tell whether a modification is open.
- That access ends if their only application in the development is handed to someone else. It
  goes on if that application is a modification that has been withdrawn.

### Quotas
- The quotas are 1,000 clauses, 200 features for a proposal or a clause, 200 conditions of the
  assessor's own for an application (counting removed and inherited ones), and 8,000 bytes for a
  wording.
- Revisions and modifications have no quota. Each saves the whole draft, which can be tens of
  megabytes, even if nothing changed. So a client that's stuck in a loop could fill the database.
