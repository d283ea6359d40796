# Reviews

## 2027-01-09, at 657f755
No bug was found.

### What was tried
All of it went over HTTP, to the program on Postgres 15.
- 80 random histories, with 7,727 requests to amend, edit, keep, adopt, refresh, approve and modify,
  while clauses were republished and withdrawn. A separate script checked the assessor's words and
  removals, numbers, references, `moves`, `changes`, a refresh's two lists, the report and approvals.
- A stranger, a repeat under an `Idempotency-Key` (also by someone else, and after a handover), and
  odd wordings, names, references, numbers and page cursors.
- 30 clauses published at once, 24 assessors at once, a refresh racing an approval, eight
  modifications at once, and 1,500 refreshes while a clause kept changing.
- Killing the server partway through 1,500 refreshes, and sending them all again after a restart.
  Each was made once, and the earlier replies came back byte for byte.
- 6,000 open applications, and paging through a report of 84,166 rows with no repeats.
- 1,200 conditions with 1,599 references each, through a refresh, an approval and a modification,
  also with every reference broken. No request took over 4 s.

Two copies of the server on one database, and upgrading older data, weren't tried.

### For the owner to decide
These were seen, and follow from rules or gaps that README.md or NOTES.md gives. The one that could
hurt most is first. Each starts with `fence` (1) and `bond` (2), which are both triggered by `pool`.

1. **An approval can cite a removed condition by a typed number.** Add "Meet Condition No.: 2.",
   remove `bond`, and approve. It's issued, and that condition, which is now number 2, cites itself.
   The same goes for "Meet condition (2a).", "Meet conditions [[fence]](a) and 2." and "Meet clause
   2.". "Condition: 3" is accepted too. Since "condition 2" is refused, an assessor may expect these
   to be caught. Should they be?
2. **A refresh's flag can go without a decision.** Publish `bond` with the trigger `drive` alone, and
   refresh, which flags it `lost_cause`. Send the same features again as an amendment. `bond` is
   retired and shown in `left_out`, and the approval is issued without it. That's the rule for
   adopting too, but one refresh can flag many. Should an amendment leave them for the assessor?
3. **A reworded condition is approved with a cause that no longer calls for it.** Reword `bond`,
   publish it with `drive` alone, and refresh. It's in `still_outdated`, but isn't flagged, still shows
   `causes: ["pool"]`, and is approved. An amendment would have flagged it. This bears on the open
   question in NOTES.md: should a refresh flag it, and leave its words alone?
4. **Correcting a withdrawn clause can reinstate it.** `is_withdrawn` is optional. Withdraw `bond`,
   and then `PUT` a correction without that field. The reply has only the new version, and `bond` is
   in the next application that's lodged. Should reinstating need `"is_withdrawn": false`?
5. **A mistyped `[[own-2]]` attaches itself to whatever is added next.** It shows as missing, until
   an unrelated condition is added and gets that key. Then it shows that one's number, and is no
   longer in `broken_references`. Should a key of that form have to exist already?
6. **A reference can be lodged twice with an invisible difference.** After "DA-1", it's accepted again
   with a tab, a newline or a zero-width space at its end, as could come from pasting. Neither can be
   corrected. Should those count as the same?
7. **Revisions have no quota.** Each one saves the whole draft, even if nothing changed, and the
   largest draft above was 42 MB of JSON. A client that's stuck in a loop could fill the database.
