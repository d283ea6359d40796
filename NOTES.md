# Notes

## Open questions
- Should an outdated clause stop an approval? The spec only has it shown to managers, so it doesn't.
- Should an amendment bring unedited conditions up to a clause's latest wording? The spec has it
  only add, retire and flag, so a condition keeps its version until the assessor adopts the new one.
- Is a removal an edit to preserve? It's taken as one: a removed clause stays out. But if an
  amendment gives it a new cause, it's flagged for a decision, so that it isn't missed.

## What must always hold
1. An assessor's wording is never overwritten automatically.
2. A clause triggered by several features appears once, and stays until the last of them is gone.
3. An amendment never takes out a condition that the assessor edited or added, and never puts back
   one that they removed. It asks for a decision, and the approval waits for that.
4. No approval is issued while one of its conditions refers to a removed condition.
5. A draft is numbered from 1 with no gaps, and a reference shows the number of the condition that
   it means.
6. An approval never changes once it's issued.

## Other rules
- A draft is ordered by `position`, and then by key. An assessor's own condition goes last unless it
  has one. Moving a condition isn't a rewording, so it doesn't stop it from being retired.
- Any change to a clause makes a new version, even to its position. Sending it unchanged doesn't.
- An amendment goes by the latest triggers. A withdrawn clause has none, and can't be adopted.
- If the library has come to call for a clause since the last amendment, the approval is refused
  until the features are sent again. That includes a new cause for a clause that was removed.
- A reworded condition is outdated until the assessor adopts the new version. They can then reword
  that, and their earlier words are in the earlier revisions.
- A condition that's out of the draft can't be revised until it's kept.
- A clause can only refer to clauses that have been published. An assessor's wording can name any
  key, and one that isn't in the draft shows as `[missing: key]`.
- A feature that managers haven't listed is refused. An application's reference is unique.
- Whoever lodges an application is its assessor. Anyone else's change gets 404, even a manager's.
- An assessor learns nothing of what's done to another's application. They can tell that it exists,
  since ids are given in order and its reference is taken.
- The quotas are 1,000 clauses, 200 features for a proposal or a clause, 200 conditions of the
  assessor's own for an application (counting removed ones), and 8,000 bytes for a wording.
