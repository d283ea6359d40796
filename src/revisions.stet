// Every change to an application's features, conditions or status is saved here, as a new revision
// with its own draft.
import error
import json { Json }
import sql { Row }
import server/db { Tx }
import server/http { MaybeStaff, SignedIn }
import server/row
import ./access { Conditions }
import ./assessment { Assessment, Change, Status }
import ./clauses
import ./conditions { Condition }
import ./draft { Draft }
import ./errors

pub data RevisionId { application_id: Int, revision: Int }
pub RevisionId is Json { is_saved = true }

// What a handler returns. Its route then replies with that revision.
pub type Saved = http.Noted<db.NoNote, RevisionId>

// The revision that the assessor was looking at when they asked for a change.
pub data Seen is http.Query { revision: Int }

data Header is Row { id: Int, status: Status, features: List<Text>, revision: Int, modifies: Int? }
data ConditionRow is Row { key: Text, condition: Condition }

// An application at its latest revision, locked until the transaction ends.
pub type Latest { header: Header, pub readonly assessment: Assessment }

pub fn make(edit tx: Tx, assessor: SignedIn<Text>, id: Int, seen: Seen, change: Change) -> Saved {
  make_next(edit tx, assessor, load_as_seen(edit tx, assessor, id, seen), change)
}

// This and `make_next` are the two halves of `make`, for a route with a check that goes in between.
pub fn load_as_seen(edit tx: Tx, assessor: SignedIn<Text>, id: Int, seen: Seen) -> Latest {
  header = lock(edit tx, assessor, id)
  if header.revision != seen.revision {
    fail error.conflict("That isn't the application's latest revision.", code: "stale_revision")
  }

  Latest { assessment: load(edit tx, access.own_conditions(assessor), header), header }
}

pub fn make_next(edit tx: Tx, assessor: SignedIn<Text>, latest: Latest, change: Change) -> Saved {
  header = latest.header
  before = latest.assessment
  var after = copy before
  after.apply(change) catch refusal { fail errors.for_refusal(refusal) }

  (id, revision) = (header.id, header.revision + 1)
  tx.save(access.own_applications(assessor), header, Header {
    ..copy header,
    status: after.status,
    features: after.features,
    revision,
  })

  save_conditions(edit tx, assessor, id, before, after)
  draft = Draft(after, before, change, modified_approval(edit tx, assessor, header))
  tx.execute("""
    insert into {access.revisions_to_edit(assessor).under_parent(id)} (revision, action, draft)
    values ({revision}, {describe(change)}, {json.AsText(draft)})
    """)

  http.Noted { note: (), reply: RevisionId { application_id: id, revision } }
}

// An application that has just been inserted has no features, so its first draft is an amendment.
pub fn make_first(edit tx: Tx, assessor: SignedIn<Text>, id: Int, features: [Text]) -> Saved {
  library = clauses.library(edit tx)
  header = lock(edit tx, assessor, id)
  inserted = Latest { assessment: load(edit tx, access.own_conditions(assessor), header), header }
  make_next(edit tx, assessor, inserted, :amend(features, library))
}

// Copies an approved application's conditions to its new modification, before that has a revision.
pub fn inherit(edit tx: Tx, user: MaybeStaff<Text>, id: Int, approved_id: Int) {
  header = error.found(tx.find<Header>(access.visible_applications(user), approved_id))
  approved = load(edit tx, access.visible_conditions(user), header)
  save_conditions(edit tx, user.caller, id, Assessment {}, approved.for_modification())
}

fn lock(edit tx: Tx, assessor: SignedIn<Text>, id: Int) -> Header {
  error.found(tx.find_for_update<Header>(access.own_applications(assessor), id))
}

fn load(edit tx: Tx, conditions: sql.Rows<Conditions>, header: Header) -> Assessment {
  rows = tx.all<ConditionRow>("select * from {conditions} where application_id = {header.id}")
  Assessment {
    status: header.status,
    features: header.features,
    conditions: Map.of(rows, row => (row.key, row.condition)),
  }
}

// This is read as it was saved, since that's what the applicant was given.
fn modified_approval(edit tx: Tx, assessor: SignedIn<Text>, header: Header) -> Draft? {
  id = try header.modifies
  row.required(
    tx.one<json.AsText<Draft>>(
      "select draft from {access.approvals_in_own_developments(assessor)} where application_id = {id}"
    )
  ).value
}

fn save_conditions(
  edit tx: Tx,
  assessor: SignedIn<Text>,
  id: Int,
  before: Assessment,
  after: Assessment,
) {
  // A change never drops a condition, so there are no rows to delete.
  proved require every key, _ in before.conditions { after.conditions.has(key) }

  changed = after.conditions.filter_map((key, condition) => {
    if before.conditions.get(key) == condition { none } else { ConditionRow { key, condition } }
  })

  _ = tx.insert_all(access.conditions_to_edit(assessor).under_parent(id), changed, on_conflict: """
    (application_id, key) do update set
      title = excluded.title, wording = excluded.wording, position = excluded.position,
      clause_version = excluded.clause_version, is_edited = excluded.is_edited,
      standing = excluded.standing, causes = excluded.causes, waived_causes = excluded.waived_causes,
      kept_at_version = excluded.kept_at_version
    """)
}

// The database's rules read these words, to tell which condition the assessor asked to change.
fn describe(change: Change) -> Text {
  match change {
    :amend(_, _) => "set features"
    :add(_, _, _) => "add a condition"
    :revise(key, _) => "revise {key}"
    :remove(key) => "remove {key}"
    :keep(key, _, _) => "keep {key}"
    :adopt(key, _) => "adopt {key}"
    :refresh(_) => "refresh"
    :approve(_) => "approve"
    :withdraw => "withdraw"
  }
}
