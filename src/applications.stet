// Lodging, finding, amending and handing over applications.
import error
import json { Json }
import sql { Row }
import server/db { Page, Tx }
import server/http { MaybeStaff, SignedIn, Staff }
import server/owned
import server/verbs { Verbs }
import ./access
import ./assessment { Status }
import ./clauses
import ./features { FeatureKeys }
import ./history
import ./revisions { Saved, Seen }
import ./wording { is_prose }

pub fn add_routes(edit router: http.Router<Text>) {
  router.read("GET /applications", list)
  router.read("GET /applications/:id", show)
  router.change_then("POST /applications", lodge, history.reply_created)
  router.change_then("POST /applications/:id/amendments", amend, history.reply)
  router.change("PUT /applications/:id/assessor", assign)
}

data Application is Json, Row {
  id: Int,
  reference: Text,
  site: Text,
  assessor_id: Int,
  status: Status,
  features: List<Text>,
  revision: Int,
  modifies: Int?,
}

data Filter is http.Query { status: Status? = none }

fn list(user: MaybeStaff<Text>, filter: Filter, paging: owned.Wanted<100>) -> Page<Application> {
  var rows = access.visible_applications(user)
  if filter.status is some(status) { rows = rows.where("status = {status}") }
  db.page<Application>(rows, "id", paging.page())
}

fn show(user: MaybeStaff<Text>, id: Int) -> Application {
  error.found(db.find<Application>(access.visible_applications(user), id))
}

pub type Label = Text
  where it.size <= 500 and is_prose(it), "must be 1 to 500 bytes of printable text"

data NewApplication is Json { reference: Label, site: Label, features: FeatureKeys }

// The first draft is made by amending a proposal that has no features. The insert conflicts if the
// reference is already lodged in any spelling.
fn lodge(assessor: SignedIn<Text>, edit tx: Tx, new: NewApplication) -> Saved {
  id = tx.execute_one<Int>("""
    insert into {access.own_applications(assessor)} (reference, site, assessor_id)
    values ({new.reference}, {new.site}, {assessor.id}::bigint)
    on conflict do nothing returning id
    """)
    else fail reference_taken()

  amend(assessor, edit tx, id, Seen { revision: 0 }, Amendment { features: new.features })
}

pub fn reference_taken() -> error.Error {
  error.conflict("That reference is already lodged.", code: "reference_taken")
}

// All of the proposal's features, as it now stands.
data Amendment is Json { features: FeatureKeys }

fn amend(
  assessor: SignedIn<Text>,
  edit tx: Tx,
  id: Int,
  seen: Seen,
  amendment: Amendment,
) -> Saved {
  proposed = features.checked(edit tx, "features", amendment.features)
  library = clauses.library(edit tx)
  revisions.make(edit tx, assessor, id, seen, :amend(proposed, library))
}

data Assignment is Json { assessor_id: Int }

fn assign(manager: Staff<Text>, edit tx: Tx, id: Int, to: Assignment) {
  found = tx.one<Int>("select id from {access.accounts(manager)} where id = {to.assessor_id}")
  assessor_id = error.check_field("assessor_id", found, "isn't an account's")
  applications = access.open_applications_to_assign(manager)
  tx.must_change("update {applications} set assessor_id = {assessor_id} where id = {id}")
}
