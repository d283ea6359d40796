// Lodging, finding, amending and handing over applications.
import error
import json { Json }
import sql { Row }
import server/db { Page, Tx }
import server/http { MaybeStaff, SignedIn, Staff }
import server/owned
import server/verbs { Verbs }
import ./access
import ./assessment { Status }
import ./clauses
import ./features { FeatureKeys }
import ./history
import ./revisions { Saved, Seen }
import ./wording { is_prose }

pub fn add_routes(edit router: http.Router<Text>) {
  router.read("GET /applications", list)
  router.read("GET /applications/:id", show)
  router.change_then("POST /applications", lodge, history.reply_created)
  router.change_then("POST /applications/:id/amendments", amend, history.reply)
  router.change("PUT /applications/:id/assessor", assign)
}

data Application is Json, Row {
  id: Int,
  reference: Text,
  site: Text,
  assessor_id: Int,
  status: Status,
  features: List<Text>,
  revision: Int,
  modifies: Int?,
}

data Filter is http.Query { status: Status? = none }

fn list(user: MaybeStaff<Text>, filter: Filter, paging: owned.Wanted<100>) -> Page<Application> {
  var rows = access.visible_applications(user)
  if filter.status is some(status) { rows = rows.where("status = {status}") }
  db.page<Application>(rows, "id", paging.page())
}

fn show(user: MaybeStaff<Text>, id: Int) -> Application {
  error.found(db.find<Application>(access.visible_applications(user), id))
}

pub type Label = Text
  where it.size <= 500 and is_prose(it), "must be 1 to 500 bytes of printable text"

data NewApplication is Json { reference: Label, site: Label, features: FeatureKeys }

fn lodge(assessor: SignedIn<Text>, edit tx: Tx, new: NewApplication) -> Saved {
  id = insert(assessor, edit tx, new.reference, new.site)
  revisions.make_first(edit tx, assessor, id, features.checked(edit tx, "features", new.features))
}

// The application that a modification modifies, and the development that they're both in.
pub data Origin { modifies: Int, development_id: Int }

// Adds an application that has no revision yet, and returns its id.
pub fn insert(
  assessor: SignedIn<Text>,
  edit tx: Tx,
  reference: Str,
  site: Str,
  origin: Origin? = none,
) -> Int {
  // It conflicts if the reference is already lodged in any spelling. Nothing else can: if another
  // modification wins a race to this insert, the transaction is run again and sees that one first.
  tx.execute_one<Int>("""
    insert into {access.own_applications(assessor)} (reference, site, assessor_id, modifies, original_id)
    values ({reference}, {site}, {assessor.id}::bigint, {origin?.modifies}, {origin?.development_id})
    on conflict do nothing returning id
    """)
    else fail error.conflict("That reference is already lodged.", code: "reference_taken")
}

// All of the proposal's features, as it now stands.
data Amendment is Json { features: FeatureKeys }

fn amend(
  assessor: SignedIn<Text>,
  edit tx: Tx,
  id: Int,
  seen: Seen,
  amendment: Amendment,
) -> Saved {
  proposed = features.checked(edit tx, "features", amendment.features)
  library = clauses.library(edit tx)
  revisions.make(edit tx, assessor, id, seen, :amend(proposed, library))
}

data Assignment is Json { assessor_id: Int }

fn assign(manager: Staff<Text>, edit tx: Tx, id: Int, to: Assignment) {
  found = tx.one<Int>("select id from {access.accounts(manager)} where id = {to.assessor_id}")
  assessor_id = error.check_field("assessor_id", found, "isn't an account's")
  applications = access.open_applications_to_assign(manager)
  tx.must_change("update {applications} set assessor_id = {assessor_id} where id = {id}")
}
