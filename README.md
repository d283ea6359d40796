# Conditions

A planning service that regenerates a development's approval conditions after amendments. It keeps
the assessor's own edits, renumbers the draft, and repairs the references between conditions. It's
an HTTP API on Postgres 14 or later.

## Running it

    stet build
    export ADMIN_TOKEN=$(openssl rand -hex 16)
    tmp/main

Set DATABASE_URL first, to the URL of an empty database. The server makes its own tables, and listens
on HOST and PORT, which are 127.0.0.1 and 8080 by default. ADMIN_TOKEN signs in the first manager.
With that token in another shell, try this:

    api() { curl -s -X "$1" "127.0.0.1:8080$2" -H "Authorization: Bearer $ADMIN_TOKEN" ${3:+--json "$3"}; echo; }

    api PUT /features/pool '{"name": "Swimming pool"}'
    api PUT /features/driveway '{"name": "New driveway"}'
    api PUT /clauses/crossover '{"title": "Crossover", "wording": "Seal the crossover.", "position": 10, "triggers": ["driveway"]}'
    api PUT /clauses/fence '{"title": "Fence", "wording": "Fence the pool.", "position": 20, "triggers": ["pool"]}'

    api POST /applications '{"reference": "DA-1", "site": "4 Wattle St", "features": ["pool"]}'
    api POST '/applications/1/conditions?revision=1' '{"title": "Filling", "wording": "Meet condition [[fence]] first."}'
    api POST '/applications/1/amendments?revision=2' '{"features": ["pool", "driveway"]}'
    api POST '/applications/1/approval?revision=3'

The assessor's condition reads "Meet condition 1 first." until the amendment, and then "Meet
condition 2 first."

## How it works

**References.** A wording names another condition by its key, as in `[[fence]]`, or `[[own-1]]` for
one that the assessor added. A draft has that `wording`, and a `text` with the current numbers. Edit
the `wording`, and not the `text`. A typed "condition 3" is refused in a wording or a title, since it
would go stale, and so is a `[missing: key]` that was copied from the `text`. For a number that never
changes, as in another permit, a wording can have `condition [[=3]]`.

Adding or rewording gets 400 `unknown_condition` if the wording refers to a key that begins with
`own-` and that the application doesn't already have. Removed and inherited conditions count as there.

Only `[[key]]` is renumbered and checked at the approval. "Clause 3" or "condition three" is taken
for plain words. The check for typed numbers also misses some, such as "Condition: 3" and "condition
(2a)", and refuses some plain words, such as "Recondition 2 bores".

**Amendments.** An amendment lists all of the proposal's features as they now are.

| The condition | If a feature calls for its clause | If none does |
|-|-|-|
| Isn't there, or was retired | It's added, in the latest version | It stays out |
| Has the standard wording | It stays | It's retired |
| Was reworded | It stays | It stays, flagged `lost_cause` |
| Was kept or adopted with no cause | It stays, and follows the features from then on | It stays |
| Was removed | It stays out, flagged `new_cause` if that feature came after the removal | It stays out |
| Is the assessor's own | | It stays |

If adopting or refreshing takes away a condition's last cause, it's flagged `lost_cause` too. The
next amendment retires a standard wording with no cause even though it's flagged, unless the assessor
keeps it first.

The assessor decides a flag by keeping, adopting or removing the condition. They mend a broken
reference by rewording or removing the condition that has it, or by keeping or adopting the one that
it names.

**Keeping.** A keep gives a condition the causes that its clause's latest triggers and the proposal's
features give now, whatever the draft showed, and even if it was left out. With a cause, it follows
the features. With none, it's kept with no cause. Its words, version and position stay.

**Withdrawn clauses.** A manager withdraws a clause by publishing it with `"is_withdrawn": true`, and
only `"is_withdrawn": false` reinstates it. Leaving that field out leaves the clause as it was, and a
new one starts in use. A clause that another cites can be withdrawn, with no warning. Republish the
other without the reference first, or each new draft that has it will have a broken reference.

While the draft has a withdrawn clause, reworded or not, the approval gets 409 `clause_withdrawn`,
which names each one. The way is clear once the condition is removed, or retired by an amendment, or
if the assessor has kept it since the clause's latest version was published.

Keeping one, in the draft or left out, also gets 409 `clause_withdrawn`, unless the query has
`even_if_withdrawn=true`. Then it's kept with no cause, so amendments leave it in. That parameter is
`true` or `false`, or else gets 400, and makes no difference to other conditions. `adopt` always
refuses a withdrawn clause.

**Refreshing.** A refresh brings the draft's outdated conditions up to their clauses' latest versions,
with the title, wording and causes that adopting would give. It adds, takes out and moves nothing. A
condition stays as it is if its clause is withdrawn. One that the assessor has reworded or retitled
gets only the causes, and keeps its words and version until their own `adopt`. One that's refreshed in
either way and then has no cause is flagged `lost_cause`, unless it had been kept with none. That
revision's draft alone has two lists of keys, in the draft's order: `refreshed` for those that took a
new version, and `still_outdated` for those that remain on an old one.

**Revisions.** Each change to an application takes `?revision=N`, the revision that the assessor was
looking at, and gets 409 if that isn't the latest. The reply is the new revision, whose `draft` has
the numbered `conditions`, those `left_out`, the `moves` in numbering since the draft before, the
`decisions_needed` and the `broken_references`. Every revision is kept.

**Modifications.** A modification is a new application at the same site that starts from an
approval, and it shows that application's id as `modifies`. It inherits the words, versions,
positions, own conditions, removals and keeps, and its features are then an amendment, which makes
revision 1. A withdrawn clause that was kept stays in the draft, but has to be kept again. Lodging
one gets 409 `not_approved`, `superseded` if that approval isn't in force, `modification_open` if it
already has an open one, or `reference_taken`.

Each draft of a modification has `changes`, which compares it with the approval that it modifies. A
condition that differs has one entry, with its `key`, its numbers `from` and `to` as in `moves`, and
the first `kind` that applies:

| `kind` | The condition |
|-|-|
| `added` | Is in the draft, and wasn't in the approval |
| `deleted` | Was in the approval, and isn't in the draft |
| `reworded` | Has another title or `wording` |
| `renumbered` | Has another number or `text` |

An application and its modifications, and theirs in turn, are one **development**. Its latest
approval is in force, also while a modification is open. If that's withdrawn, the next starts from
the approval again.

## Routes

Send `Authorization: Bearer TOKEN`. Lists take `limit` and `after`, and reply with `items` and `next`.
A change can be retried safely under an `Idempotency-Key` header.

| Route | Body | What it does |
|-|-|-|
| **For an application's assessor** | | |
| `POST /applications` | `reference`, `site`, `features` | Lodges one, with its first draft |
| `POST /applications/:id/amendments` | `features` | Regenerates its conditions |
| `POST /applications/:id/conditions` | `title`, `wording`, `position`? | Adds the assessor's own |
| `PATCH /applications/:id/conditions/:key` | `title`?, `wording`?, `position`? | Rewords or moves one |
| `DELETE /applications/:id/conditions/:key` | | Removes one |
| `POST /applications/:id/conditions/:key/keep` | | Keeps one, or brings it back. A withdrawn clause needs `even_if_withdrawn=true` in the query |
| `POST /applications/:id/conditions/:key/adopt` | | Takes a clause's latest wording, in place of any other |
| `POST /applications/:id/refresh` | | Brings its outdated conditions up to date |
| `POST /applications/:id/approval` | | Issues the approval |
| `POST /applications/:id/withdrawal` | | Closes it with none |
| **For its assessor, and managers** | | |
| `GET /applications`, `/applications/:id` | | The list takes `?status=open` |
| `GET /applications/:id/draft`, `/revisions`, `/revisions/:n` | | |
| `POST /applications/:id/modifications` | `reference`, `features` | Lodges a modification of its approval, with the caller as assessor. It takes no revision |
| `GET /outdated-clauses` | | Each use of an old version in an open application. It takes `?clause=KEY` |
| **For the assessor of any application in its development, and managers** | | |
| `GET /applications/:id/approval` | | |
| `GET /applications/:id/approvals` | | The development's approvals, oldest first, each with `application_id`, `reference`, `approved_at` and `is_in_force` |
| **For anyone who's signed in** | | |
| `GET /features`, `/clauses`, `/clauses/:key/versions` | | |
| **For managers** | | |
| `PUT /features/:key` | `name` | |
| `PUT /clauses/:key` | `title`, `wording`, `position`, `triggers`, `is_withdrawn`? | Publishes a version |
| `PUT /applications/:id/assessor` | `assessor_id` | Hands over an open one. It takes no revision |
| `GET /accounts`, `POST /accounts` | `name`, `role` | A role is `assessor` or `manager` |
| `POST` or `DELETE /accounts/:id/token` | | Replaces or revokes a token. Account 1's is ADMIN_TOKEN, so it gets 409 |

## What's proved, and what's tested

### Proved

**Changes.** Every route that changes an application's features, conditions or status calls `apply`,
in src/assessment.stet. These hold of it, for any application and any library of clauses. A
condition's *causes* are the proposal's features that call for its clause.
- An assessor's title and wording change only when they reword or adopt that very condition. No
  condition is ever deleted.
- An open application can always be amended. Then each clause that a feature calls for is in the
  draft, unless the assessor had removed it, and a removed one that gains a cause is flagged. One
  that has lost its last cause is retired, or flagged if it was reworded, unless the assessor chose
  to keep it with none. An amendment adds nothing without a cause, or in an old standard wording.
- An amendment raises no flag without a reason. It drops one only if the reason has gone, or by
  retiring a standard wording that was flagged `lost_cause`, as it can be after a refresh or adopting.
- An amendment brings every condition's `causes` up to date. Keeping or adopting does that for the
  one that it names, and if that has a cause, it follows the features from then on.
- A clause only becomes one that's kept with no cause, which amendments leave in, when the assessor
  keeps or adopts it and no feature calls for it. If the draft showed it with a cause, only keeping
  does that. A keep with no cause always does.
- An amendment never takes out a condition that the assessor reworded or wrote, and never puts back
  one that they removed. It moves nothing, and changes the wording of nothing that's in the draft.
- Revising, removing, keeping or adopting a condition does what was asked, and changes nothing in
  any other. It's refused only if the application is closed, the clause to adopt is withdrawn, the
  condition isn't there, the one to revise is out of the draft, the one to keep is withdrawn and the
  request doesn't say to keep it even so, or the wording refers to an unknown `own-` key. Adding one
  takes a new key. It's refused only if the application is closed or has 200 of the assessor's own,
  or for such a reference.
- When an assessor writes a new wording, each `own-` key that it refers to was already in the
  application. So a condition that's added later never takes over that reference.
- An open application can always be refreshed. Each outdated condition in the draft then has the
  latest version's causes, unless its clause is withdrawn. It's flagged exactly if that leaves it with
  none, unless the assessor had kept it with none. A standard wording takes that version's title and
  wording too, and the assessor's words keep their version. Every other condition is just as it was,
  so a withdrawn one keeps the causes and flag it had.
- A refresh adds no condition to the draft, takes none out, and changes no number.
- An open application's approval is issued exactly when each reference names a condition in the
  draft, no flag is waiting, no needed clause is missing, and each withdrawn clause in the draft was
  kept at its latest version. So wherever `[[key]]` is written in an approved condition, that key's
  condition is in the approval too.
- An approval is issued with a withdrawn clause only if the assessor has kept that very condition at
  the clause's latest version. A keep of a withdrawn clause is only recorded if it says
  `even_if_withdrawn`. While the clause stays withdrawn, an amendment neither undoes that keep nor
  takes the condition out.
- Only an approval or a withdrawal closes an application, and neither changes its conditions. A
  closed application never changes, and a refused change changes nothing.

**Drafts** (src/draft.stet and src/wording.stet):
- A draft lists each of its conditions once, with its title and wording, in order of position and
  then key, numbered from 1 with no gaps.
- The text that the applicant reads is the wording, with each reference replaced by the number that
  this draft gives that condition, or marked as missing. Those are the same references that the
  approval is checked for.
- A text with a missing reference is refused if it's sent back as a wording or a title.
- A condition is in `left_out` exactly when it's out of the draft, in `decisions_needed` exactly
  when it's flagged, and in `broken_references` exactly when it's in the draft and refers to one
  that isn't.
- In a refresh's draft, `refreshed` has exactly the conditions whose version changed, and
  `still_outdated` exactly those whose version is older than the library's.

**Modifications** (`for_modification` in src/assessment.stet, and src/draft.stet):
- A modification starts with exactly the approved application's conditions, each as it was, except
  that a withdrawn clause has to be kept again. From there it's changed by `apply`, so its first
  draft loses none of the assessor's words, removals, or conditions that they kept with no cause.
- Each condition whose number, title, wording or text differs from the approval's, or that's in only
  one of the two, has one entry in `changes`, with the right kind and numbers. No other has one.

### Where the proofs stop
- They're about an application in memory, and calls that return. It's only tested that a route loads
  the right rows, passes on the right change and the latest library, and saves and sends the result.
  A route can also refuse a request first, as for a stale revision or an unknown feature.
- A keep is known to come after a withdrawal by the clause's version. It's only tested that each
  change to a clause makes a new one.
- Finding every `[[key]]` is proved for a wording whose double brackets are well formed. That's
  checked at run time, on each wording that's sent. Nothing is proved about a number that's typed
  in plain words, so an approval that says "clause 3" can point to the wrong condition.
- The claim about `changes` is for an approval that lists each key once, as every draft is proved to.
  That the modification still has each of those keys is checked on every call. It's only tested that
  the right approval is loaded, and only for a modification.
- The report of outdated clauses is SQL, so it's only tested that `still_outdated` agrees with it. So
  are the order of a refresh's two lists, and that no other revision is given them.
- They leave out `moves`, the order of `changes`, the details and order of the entries in `left_out`,
  `decisions_needed` and `broken_references`, and which reason a refusal gives and which clauses it
  names. Those are only tested.

### Checked at run time
The database checks these at each commit, whatever wrote the rows (src/database.stet). It refuses:
- An approval whose conditions' rows refer to a key that isn't in the draft, or have a flag waiting.
- Any change to a closed application, and any to its conditions, even in the commit that closes it.
- Deleting a condition, changing or deleting a saved draft, and a new draft that doesn't have its
  application's latest revision number and status.
- A change to an assessor's title or wording, unless the latest revision is their rewording or
  adoption of that condition, and shows the new words.
- Retiring a condition that the assessor reworded or wrote.
- Removing a condition or putting a removed one back, unless the latest revision is the assessor's
  request for that.
- A stored token for account 1.
- A new application whose reference differs from another's only in case, or in spaces at its ends.
- A new modification of an application that isn't approved or is in another development, and a
  second modification of one approval, not counting withdrawn ones. So a development's approvals form
  one line, and only the last can have an open modification.
- A modification's draft that has no `changes`.

It doesn't check that the rest of a saved draft agrees with the conditions' rows, or stop direct SQL
from changing what an open modification modifies. Nor does it check an approval for missing or
withdrawn clauses, since a rule that reads the library would have the changes to all applications
commit one at a time.

### Only tested
- Saving and loading, publishing, withdrawing and reinstating clauses, and the report of outdated
  clauses. One test compares the whole server with a plain model, on generated histories of
  amendments, edits, refreshes, modifications and changing clauses.
- The list of a development's approvals and which is in force, and the refusals of a modification.
- Who may see and do what, on every route. Another test checks that no reply to an assessor depends
  on another's rewording, amendment or approval. Neither looks at how long a reply takes.
- Revoking tokens, simultaneous requests and retries, and the refusal of a typed "condition 3".
- The limit on a position, the refusal of a blank name, reading `even_if_withdrawn` from the query,
  and upgrading older data.
- Large inputs. test/largest.py takes the largest allowed application through the built program,
  and test/largest_modification.py modifies its approval. slow/largest_refresh.py, which is run by
  hand, republishes every clause and refreshes that modification.
