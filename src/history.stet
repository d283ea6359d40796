// Reading an application's drafts, both the latest and those before it.
import error
import format
import json { Json }
import sql { Row }
import server/db { Page, Tx }
import server/http { Created, MaybeStaff, SignedIn }
import server/owned
import server/verbs { Verbs }
import ./access { Revisions }
import ./draft { Draft }
import ./revisions { RevisionId }

pub fn add_routes(edit router: http.Router<Text>) {
  router.query("GET /applications/:id/draft", show_latest)
  router.query("GET /applications/:id/revisions", list)
  router.query("GET /applications/:id/revisions/:revision", show)
}

pub data Summary is Json, Row {
  application_id: Int,
  revision: Int,
  action: Text,
  author_id: Int,
  made_at: Moment,
}

data Stored is Row { summary: Summary, draft: json.AsText<Draft> }
pub data Revision is Json { summary: format.Flat<Summary>, draft: Draft }

fn Stored.shown(take self) -> Revision {
  Revision { summary: format.Flat(@summary), draft: @draft.value }
}

fn find(edit tx: Tx, rows: sql.Rows<Revisions>, id: RevisionId) -> Revision? {
  stored = try tx.one<Stored>(
    "select * from {rows} where application_id = {id.application_id} and revision = {id.revision}"
  )

  stored.shown()
}

pub fn find_approval(user: MaybeStaff<Text>, edit tx: Tx, id: Int) -> Revision? {
  approvals = access.visible_approvals(user)
  stored = try tx.one<Stored>("select * from {approvals} where application_id = {id}")
  stored.shown()
}

// The reply to a change. A revision never changes, so a repeated request gets the same one.
pub fn reply(assessor: SignedIn<Text>, edit tx: Tx, id: RevisionId) -> Revision? {
  find(edit tx, access.own_revisions(assessor), id)
}

pub fn reply_created(assessor: SignedIn<Text>, edit tx: Tx, id: RevisionId) -> Created<Revision>? {
  Created(try reply(assessor, edit tx, id))
}

fn show_latest(user: MaybeStaff<Text>, edit tx: Tx, id: Int) -> Revision {
  applications = access.visible_applications(user)
  revision = error.found(tx.one<Int>("select revision from {applications} where id = {id}"))
  show(user, edit tx, id, revision)
}

fn show(user: MaybeStaff<Text>, edit tx: Tx, id: Int, revision: Int) -> Revision {
  error.found(find(edit tx, access.visible_revisions(user), RevisionId {
    application_id: id,
    revision,
  }))
}

fn list(user: MaybeStaff<Text>, edit tx: Tx, id: Int, paging: owned.Wanted<100>) -> Page<Summary> {
  // An unknown application gets 404, and not an empty page.
  access.check_visible(user, edit tx, id)
  rows = access.visible_revisions(user).where("application_id = {id}")
  tx.page<Summary>(rows, "revision desc", paging.page())
}
