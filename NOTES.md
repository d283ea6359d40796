# Notes

## Open questions
- Should an outdated clause stop an approval? The spec only has it shown to managers, so it doesn't.
- Should an amendment bring unedited conditions up to a clause's latest wording? The spec has it
  only add, retire and flag, so a condition keeps its version until the assessor adopts the new one.
- Is a removal an edit to preserve? It's taken as one: a removed clause stays out. But if an
  amendment gives it a new cause, it's flagged for a decision, so that it isn't missed.

## What must always hold
1. An assessor's wording is never overwritten automatically.
2. A clause triggered by several features appears once, and stays until the last of them is gone.
3. An amendment never takes out a condition that the assessor edited or added, and never puts back
   one that they removed. It asks for a decision, and the approval waits for that.
4. No approval is issued while one of its conditions refers to a removed condition.
5. A draft is numbered from 1 with no gaps, and a reference shows the number of the condition that
   it means.
6. An approval never changes once it's issued.
