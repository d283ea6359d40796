# Conditions

A shire's assessors attach conditions to building approvals. Most come from a library of standard
clauses, which are called for by a proposal's features, such as a pool or a new driveway. Assessors
reword some, remove others and add their own.

When the applicant amends the proposal, this service works out the conditions again without losing
that work. It adds the clauses that are now needed, retires those that aren't, and flags the edited
ones for a decision. It then renumbers the draft and repairs the references between conditions. It's
an HTTP API that keeps its data in Postgres.

## Trying it

You need Stet, Postgres 14 or later, curl, jq and openssl. Run all of these commands in one shell,
from the top of the project. The first ones start the server on a new, temporary database.

```sh
stet build
export ADMIN_TOKEN=$(openssl rand -hex 16)
DATA=$(mktemp -d) kit/bin/with-database tmp/main 2> server.log &
curl -s --retry 30 --retry-delay 1 --retry-connrefused -o /dev/null 127.0.0.1:8080/healthz

api() { curl -s -X "$1" "127.0.0.1:8080$2" -H "Authorization: Bearer $ADMIN_TOKEN" -H "Content-Type: application/json" -d "${3-}"; }
show() { jq -r '.error // (.draft | .status, (.conditions[] | "\(.number). \(.text)"), (.decisions_needed[] | "Decide on \(.key): \(.reason)"))'; }
```

ADMIN_TOKEN signs in the first manager, who also acts as the assessor here. List two features, and
publish a clause for each.

```sh
api PUT /features/pool '{"name": "Swimming pool"}'
api PUT /features/driveway '{"name": "New driveway"}'
api PUT /clauses/crossover '{"title": "Crossover", "wording": "Seal the crossover.", "position": 10, "triggers": ["driveway"]}' > /dev/null
api PUT /clauses/fence '{"title": "Fence", "wording": "Fence the pool.", "position": 20, "triggers": ["pool"]}' > /dev/null
```

Lodge an application with a pool. Reword its fence, and add a condition that refers to that one.

```sh
api POST /applications '{"reference": "DA-1", "site": "4 Wattle St", "features": ["pool"]}' > /dev/null
api PATCH '/applications/1/conditions/fence?revision=1' '{"wording": "Fence the yard in glass."}' > /dev/null
api POST '/applications/1/conditions?revision=2' '{"title": "Gate", "wording": "Put a gate in the fence of condition [[fence]]."}' | show
# open
# 1. Fence the yard in glass.
# 2. Put a gate in the fence of condition 1.
```

Now the applicant drops the pool, and adds a driveway. The amendment brings in the crossover, and
the gate's reference follows the fence to its new number. A standard fence would have been retired,
but the reworded one survives and is flagged.

```sh
api POST '/applications/1/amendments?revision=3' '{"features": ["driveway"]}' | show
# open
# 1. Seal the crossover.
# 2. Fence the yard in glass.
# 3. Put a gate in the fence of condition 2.
# Decide on fence: lost_cause
```

The approval waits for that decision. Keep the fence, ask again, and then stop the server.

```sh
api POST '/applications/1/approval?revision=4' | show
# A condition is waiting for a decision.
api POST '/applications/1/conditions/fence/keep?revision=4' > /dev/null
api POST '/applications/1/approval?revision=5' | show
# approved
# 1. Seal the crossover.
# 2. Fence the yard in glass.
# 3. Put a gate in the fence of condition 2.
kill $!
```

To use a database of your own, set DATABASE_URL to the URL of an empty one, set ADMIN_TOKEN to a
secret of at least 16 bytes, and then run `tmp/main`. The server makes its own tables. It listens on
HOST and PORT, which are 127.0.0.1 and 8080 by default.

## How it works

**References.** A wording names another condition by its key, as in `[[fence]]`, or `[[own-1]]` for
one that the assessor added. A draft has that `wording`, and a `text` with the current numbers. Edit
the `wording`, and not the `text`. A typed "condition 3" is refused in a wording or a title, since it
would go stale, and so is a `[missing: key]` that was copied from the `text`. For a number that never
changes, as in another permit, a wording can have `condition [[=3]]`.

Adding or rewording gets 400 `unknown_condition` if the wording refers to a key that begins with
`own-` and that the application doesn't already have. Removed and inherited conditions count as there.

Only `[[key]]` is renumbered and checked at the approval. "Clause 3" or "condition three" is taken
for plain words. The check for typed numbers also misses some, such as "Condition: 3", "Condition
No.: 3", "condition (2a)" and "conditions [[fence]](a) and 2". It refuses some plain words, such as
"Recondition 2 bores", or a line that ends "in good condition" before one that begins "(2)".

**Amendments.** An amendment lists all of the proposal's features as they now are. A condition's
*causes* are those of the features that call for its clause.

| The condition | If a feature calls for its clause | If none does |
|-|-|-|
| Isn't there, or was retired | It's added, in the latest version | It stays out |
| Has the standard wording | It stays | It's retired |
| Was reworded | It stays | It stays, flagged `lost_cause` |
| Was kept or adopted with no cause | It stays, and follows the features from then on | It stays |
| Was removed | It stays out, flagged `new_cause` if that feature came after the removal | It stays out |
| Is the assessor's own | | It stays |

If adopting or refreshing takes away a condition's last cause, it's flagged `lost_cause` too. The
next amendment retires a standard wording with no cause even though it's flagged, unless the assessor
keeps it first.

The assessor decides a flag by keeping, adopting or removing the condition. They mend a broken
reference by rewording or removing the condition that has it, or by keeping or adopting the one that
it names.

**Keeping.** A keep gives a condition the causes that its clause's latest triggers and the proposal's
features give now, whatever the draft showed, and even if it was left out. With a cause, it follows
the features. With none, it's kept with no cause. Its words, version and position stay.

**Withdrawn clauses.** A manager withdraws a clause by publishing it with `"is_withdrawn": true`, and
only `"is_withdrawn": false` reinstates it. Leaving that field out leaves the clause as it was, and a
new one starts in use. A clause that another cites can be withdrawn, with no warning. Republish the
other without the reference first, or each new draft that has it will have a broken reference. Such
a draft isn't in the report of outdated clauses, and its assessor can't keep or adopt the withdrawn
clause, so they have to reword or remove the other.

While the draft has a withdrawn clause, reworded or not, the approval gets 409 `clause_withdrawn`,
which names each one. The way is clear once the condition is removed, or retired by an amendment, or
if the assessor has kept it since the clause's latest version was published.

Keeping one, in the draft or left out, also gets 409 `clause_withdrawn`, unless the query has
`even_if_withdrawn=true`. Then it's kept with no cause, so amendments leave it in. That parameter is
`true` or `false`, or else gets 400, and makes no difference to other conditions. `adopt` always
refuses a withdrawn clause.

**Refreshing.** A refresh brings the draft's outdated conditions up to their clauses' latest versions,
with the title, wording and causes that adopting would give. It adds, takes out and moves nothing. A
condition stays as it is if its clause is withdrawn. One that the assessor has reworded or retitled
gets only the causes, and keeps its words and version until their own `adopt`. One that's refreshed in
either way and then has no cause is flagged `lost_cause`, unless it had been kept with none. That
revision's draft alone has two lists of keys, in the draft's order: `refreshed` for those that took a
new version, and `still_outdated` for those that remain on an old one.

**Revisions.** Each change to an application takes `?revision=N`, the revision that the assessor was
looking at, and gets 409 if that isn't the latest. The reply is the new revision, whose `draft` has
the numbered `conditions`, those `left_out`, the `moves` in numbering since the draft before, the
`decisions_needed` and the `broken_references`. Every revision is kept.

**Modifications.** A modification is a new application at the same site that starts from an
approval, and it shows that application's id as `modifies`. It inherits the words, versions,
positions, own conditions, removals and keeps, and its features are then an amendment, which makes
revision 1. A withdrawn clause that was kept stays in the draft, but has to be kept again. Lodging
one gets 409 `not_approved`, `superseded` if that approval isn't in force, `modification_open` if it
already has an open one, or `reference_taken`.

Each draft of a modification has `changes`, which compares it with the approval that it modifies. A
condition that differs has one entry, with its `key`, its numbers `from` and `to` as in `moves`, and
the first `kind` that applies:

| `kind` | The condition |
|-|-|
| `added` | Is in the draft, and wasn't in the approval |
| `deleted` | Was in the approval, and isn't in the draft |
| `reworded` | Has another title or `wording` |
| `renumbered` | Has another number or `text` |

An application and its modifications, and theirs in turn, are one **development**. Its latest
approval is in force, also while a modification is open. If that's withdrawn, the next starts from
the approval again.

## Routes

Send `Authorization: Bearer TOKEN`. Lists take `limit` and `after`, and reply with `items` and `next`.
A change can be retried safely under an `Idempotency-Key` header.

| Route | Body | What it does |
|-|-|-|
| **For an application's assessor** | | |
| `POST /applications` | `reference`, `site`, `features` | Lodges one, with its first draft |
| `POST /applications/:id/amendments` | `features` | Regenerates its conditions |
| `POST /applications/:id/conditions` | `title`, `wording`, `position`? | Adds the assessor's own |
| `PATCH /applications/:id/conditions/:key` | `title`?, `wording`?, `position`? | Rewords or moves one |
| `DELETE /applications/:id/conditions/:key` | | Removes one |
| `POST /applications/:id/conditions/:key/keep` | | Keeps one, or brings it back. A withdrawn clause needs `even_if_withdrawn=true` in the query |
| `POST /applications/:id/conditions/:key/adopt` | | Takes a clause's latest wording, in place of any other |
| `POST /applications/:id/refresh` | | Brings its outdated conditions up to date |
| `POST /applications/:id/approval` | | Issues the approval |
| `POST /applications/:id/withdrawal` | | Closes it with none |
| **For its assessor, and managers** | | |
| `GET /applications`, `/applications/:id` | | The list takes `?status=open` |
| `GET /applications/:id/draft`, `/revisions`, `/revisions/:n` | | |
| `POST /applications/:id/modifications` | `reference`, `features` | Lodges a modification of its approval, with the caller as assessor. It takes no revision |
| `GET /outdated-clauses` | | Each use of an old version in an open application. It takes `?clause=KEY` |
| **For the assessor of any application in its development, and managers** | | |
| `GET /applications/:id/approval` | | |
| `GET /applications/:id/approvals` | | The development's approvals, oldest first, each with `application_id`, `reference`, `approved_at` and `is_in_force` |
| **For anyone who's signed in** | | |
| `GET /features`, `/clauses`, `/clauses/:key/versions` | | |
| **For managers** | | |
| `PUT /features/:key` | `name` | |
| `PUT /clauses/:key` | `title`, `wording`, `position`, `triggers`, `is_withdrawn`? | Publishes a version |
| `PUT /applications/:id/assessor` | `assessor_id` | Hands over an open one. It takes no revision |
| `GET /accounts`, `POST /accounts` | `name`, `role` | A role is `assessor` or `manager` |
| `POST` or `DELETE /accounts/:id/token` | | Replaces or revokes a token. Account 1's is ADMIN_TOKEN, so it gets 409 |

## What's proved, and what's tested

`stet prove` checks the proofs, and `stet test --scripts` runs the tests.

### Proved
These hold for any application and any library of clauses. They're proved of the code that changes an
application and makes its draft, in src/assessment.stet, src/draft.stet and src/wording.stet.

- **The assessor's work is safe.** Their title and wording change only when they reword or adopt that
  condition, and no condition is ever deleted. An amendment never takes out a condition that they
  reworded or wrote, and never puts back one that they removed.
- **An amendment follows the features.** An open application can always be amended. Each clause that
  a feature calls for is then in the draft, or is one that the assessor removed, which is flagged if
  it gains a cause. One that loses its last cause is retired, or flagged if it was reworded, unless
  the assessor chose to have it with none. Nothing is added or flagged without a reason.
- **A clause only outlasts its features by choice.** For an amendment to leave it in with no cause
  and no flag, the assessor has to have kept or adopted it while no feature called for it.
- **An edit does what was asked,** and changes no other condition. An assessor's new wording can't
  refer to an `own-` key that the application doesn't have yet.
- **A refresh updates the outdated conditions** as described above, and says which it did and didn't
  bring to the latest version. It adds, takes out and renumbers nothing.
- **An approval is issued exactly when the open application is ready.** That means that each
  `[[key]]` names a condition in the draft, no flag is waiting, no needed clause is missing, and the
  assessor has kept each withdrawn clause in the draft at its latest version. Such a keep has to say
  `even_if_withdrawn`.
- **A closed application never changes,** and a refused change changes nothing.
- **A draft is numbered correctly.** It lists each of its conditions once, in order, from 1 with no
  gaps. Each reference shows its condition's number, or is marked as missing. The draft names every
  condition that's left out, is flagged or has a broken reference.
- **A modification starts with the approval's conditions,** except that a withdrawn clause has to be
  kept again. Its `changes` has exactly the conditions that differ from the approval.

The proofs are about an application in memory, and about calls that return. Two things that they rely
on are checked on every call instead: that a wording's double brackets are well formed, and that a
modification still has each key of its approval. Nothing is proved about a number that's typed in
plain words, so an approval that says "clause 3" can point to the wrong condition.

### Checked by the database
At each commit, whatever wrote the rows, the rules in src/database.stet refuse:
- An approval whose conditions have a broken reference, or a flag that's waiting.
- Changing a closed application or its conditions, changing or deleting a saved draft, and deleting
  a condition.
- Changing an assessor's words, or removing or restoring a condition, unless the latest revision is
  their request for that. They also refuse to retire a condition that the assessor reworded or wrote.
- A new draft that doesn't have its application's revision number and status, or a modification's
  that has no `changes`.
- A new modification of anything but its development's approval in force, or a second open one.
- A second spelling of an application's reference, and a stored token for account 1.

They don't check that the rest of a saved draft agrees with the conditions' rows, or stop direct SQL
from changing what an open modification modifies. Nor do they check an approval for missing or
withdrawn clauses, since a rule that reads the library would have the changes to all applications
commit one at a time.

### Only tested
These are tested, and aren't proved:
- That each route reads its request, loads the right rows, approval and library, and saves and sends
  the result. One test compares the whole server with a plain model, on generated histories of
  amendments, edits, refreshes, modifications and changing clauses.
- Publishing, withdrawing and reinstating clauses, and that each change makes a new version.
- The report of outdated clauses, and that `still_outdated` agrees with it.
- A draft's `moves`, the order of its lists other than `conditions`, the details of what's left out,
  flagged or broken, and which reason and keys a refusal gives.
- A development's list of approvals, which one is in force, and a modification's refusals.
- Who may see and do what, on every route. No test looks at how long a reply takes.
- Tokens, simultaneous requests, retries, upgrading older data, and the refusal of bad input, such as
  a typed "condition 3".
- Large inputs. The scripts in test/ take the largest allowed application and its modification
  through the built program, and slow/largest_refresh.py, which is run by hand, refreshes it.

The service hasn't been tried with a connection pooler, a failover, or a database that doesn't sort
text by bytes.
