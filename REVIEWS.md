# Reviews

## 2027-01-09, at 657f755
No bug was found.

### What was tried
All of it went over HTTP, to the program on Postgres 15.
- 80 random histories, with 7,727 requests to amend, edit, keep, adopt, refresh, approve and modify,
  while clauses were republished and withdrawn. A separate script checked the assessor's words and
  removals, numbers, references, `moves`, `changes`, a refresh's two lists, the report and approvals.
- A stranger, a repeat under an `Idempotency-Key` (also by someone else, and after a handover), and
  odd wordings, names, references, numbers and page cursors.
- 30 clauses published at once, 24 assessors at once, a refresh racing an approval, eight
  modifications at once, and 1,500 refreshes while a clause kept changing.
- Killing the server partway through 1,500 refreshes, and sending them all again after a restart.
  Each was made once, and the earlier replies came back byte for byte.
- 6,000 open applications, and paging through a report of 84,166 rows with no repeats.
- 1,200 conditions with 1,599 references each, through a refresh, an approval and a modification,
  also with every reference broken. No request took over 4 s.

Two copies of the server on one database, and upgrading older data, weren't tried.

### For the owner to decide
These were seen, and follow from rules or gaps that README.md or NOTES.md gives. The one that could
hurt most is first. Each starts with `fence` (1) and `bond` (2), which are both triggered by `pool`.

1. **An approval can cite a removed condition by a typed number.** Add "Meet Condition No.: 2.",
   remove `bond`, and approve. It's issued, and that condition, which is now number 2, cites itself.
   The same goes for "Meet condition (2a).", "Meet conditions [[fence]](a) and 2." and "Meet clause
   2.". "Condition: 3" is accepted too. Since "condition 2" is refused, an assessor may expect these
   to be caught. Should they be?
2. **A refresh's flag can go without a decision.** Publish `bond` with the trigger `drive` alone, and
   refresh, which flags it `lost_cause`. Send the same features again as an amendment. `bond` is
   retired and shown in `left_out`, and the approval is issued without it. That's the rule for
   adopting too, but one refresh can flag many. Should an amendment leave them for the assessor?
3. **A reworded condition is approved with a cause that no longer calls for it.** Reword `bond`,
   publish it with `drive` alone, and refresh. It's in `still_outdated`, but isn't flagged, still shows
   `causes: ["pool"]`, and is approved. An amendment would have flagged it. This bears on the open
   question in NOTES.md: should a refresh flag it, and leave its words alone?
4. **Correcting a withdrawn clause can reinstate it.** `is_withdrawn` is optional. Withdraw `bond`,
   and then `PUT` a correction without that field. The reply has only the new version, and `bond` is
   in the next application that's lodged. Should reinstating need `"is_withdrawn": false`?
5. **A mistyped `[[own-2]]` attaches itself to whatever is added next.** It shows as missing, until
   an unrelated condition is added and gets that key. Then it shows that one's number, and is no
   longer in `broken_references`. Should a key of that form have to exist already?
6. **A reference can be lodged twice with an invisible difference.** After "DA-1", it's accepted again
   with a tab, a newline or a zero-width space at its end, as could come from pasting. Neither can be
   corrected. Should those count as the same?
7. **Revisions have no quota.** Each one saves the whole draft, even if nothing changed, and the
   largest draft above was 42 MB of JSON. A client that's stuck in a loop could fill the database.

## 2027-01-09, at 4ca13f0
One bug was found. Each case here starts with `fence` (1) and `bond` (2, "Pay."), which are both
triggered by `pool`, and an application that was lodged with a pool.

### Bug: a clause that's kept while a feature calls for it outlasts that feature
**Input.**
1. A manager withdraws `bond`. Amend to `["pool"]`, which retires it.
2. The manager publishes it again as "Pay $900.", with the trigger `pool`.
3. Ask for the approval. It gets `clause_missing`: the features "now call for clauses that the draft
   lacks: bond".
4. Bring it back with `POST /applications/1/conditions/bond/keep`.
5. The applicant drops the pool, so amend to `[]`. Ask for the approval.

**The right answer.** Step 5 retires `bond` along with `fence`. SPEC.md retires a clause with no
remaining cause, and README.md excepts a standard wording only if it "was kept or adopted with no
cause". It defines causes as "the proposal's features that call for its clause", and `pool` called for
`bond` at step 4, as step 3 had just said. It also says that when keeping brings back a condition
that has a cause, the very next amendment can retire it, though that's only tested.

**What the program did.** Step 4 showed `bond` with `causes: []`. Step 5 retired `fence` alone, and
flagged nothing. The approval was issued with the pool's bond as condition 1, and no pool.

- If it's approved after step 4, a modification with `[]` has `bond` too, and is approved with no flag.
- It needs no withdrawal. Amend to `["drive"]`, publish `bond` with `pool` and `drive`, and go on from
  step 3.
- `bond` is retired as it should be if step 4 is `adopt`, or if the same features are sent again
  between steps 4 and 5.

### What was tried
All of it went over HTTP, to the program on Postgres 15. Only the last line found a fault.
- Upgrading one database through the builds at 48c5d07, 604b74b, 3d4fb86, 9f89835 and 51393f5 to this
  one, with random work at each. The 8,238 older revisions and the repeats under old idempotency keys
  came back byte for byte. Then a `pg_dump`, a restore, and modifications of 425 restored approvals.
- Three copies that started together on an empty database, with 16 callers making 21,000 changes amid
  handovers and publishing. For a quarter of those, connections to the database were cut at random,
  2,838 times, and callers retried under their keys. No change was lost or made twice.
- Large drafts 16 at a time, and while other assessors kept writing, on the same copy and on another.
  All were served, the slowest in 18 s.
- 100,000 approved applications, which were copied in by SQL, and a line of 1,000 modifications. The
  report and the lists took no more than 0.1 s a page.
- Odd JSON, and wordings that are hard on the check for typed numbers.
- Keeping, removing and adopting after the library has changed, and before the next amendment.

A pooler, a failover and a database that doesn't sort text by bytes weren't tried.

### For the owner to decide
These were seen too, and the one that could hurt most is first.

1. **A withdrawn clause can be approved without its assessor being told that it's withdrawn.** Add
   "See condition [[bond]].", and remove `bond`. A manager withdraws it. The approval gets
   `broken_reference`, so keep `bond` to mend that. It's issued, since that counts as choosing to keep
   a withdrawn clause, though no draft or refusal said that it was one. Should a draft mark them?
2. **An amendment that changes nothing can undo a keep.** Remove `bond`. A manager publishes it with
   `drive` alone. Keep it, and it shows `causes: ["pool"]`. Send the same features again: it's retired,
   and the approval is issued without it. This is the reverse of the bug, and was mended for withdrawn
   clauses alone. Should it count as kept with no cause?
3. **Withdrawing a clause that another cites holds up every new application.** Publish `filling`
   (`pool`, "Meet condition [[fence]]."), and withdraw `fence`. That's accepted with no warning. The
   next application gets `broken_reference`, can't keep or adopt `fence`, and isn't in the report. Its
   assessor has to reword or remove `filling`. Should the manager be told?
4. **A manager can change a draft in its assessor's name.** `POST /accounts/:id/token` gives them that
   assessor's token, and the revision's `author_id` is then the assessor's. Is that trust intended?
5. **The check for typed numbers refuses some plain words.** "Recondition 2 bores." gets 400, and so
   does a list with one line that ends "in good condition" and a next that begins "(2)". Should it
   look only at the whole word, and within a line?
