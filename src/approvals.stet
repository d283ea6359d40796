// Closing an application, by issuing its approval or by withdrawing it, and reading approvals.
import error
import json { Json }
import sql { Row }
import server/db { Page, Tx }
import server/http { MaybeStaff, SignedIn }
import server/owned
import server/verbs { Verbs }
import ./access
import ./clauses
import ./history { Revision }
import ./revisions { Saved, Seen }

pub fn add_routes(edit router: http.Router<Text>) {
  router.change_then("POST /applications/:id/approval", approve, history.reply_created)
  router.query("GET /applications/:id/approval", show)
  router.query("GET /applications/:id/approvals", list)
  router.change_then("POST /applications/:id/withdrawal", withdraw, history.reply)
}

fn approve(assessor: SignedIn<Text>, edit tx: Tx, id: Int, seen: Seen) -> Saved {
  library = clauses.library(edit tx)
  revisions.make(edit tx, assessor, id, seen, :approve(library))
}

fn show(user: MaybeStaff<Text>, edit tx: Tx, id: Int) -> Revision {
  history.find_approval(user, edit tx, id) else {
    access.check_visible(user, edit tx, id)  // Another's application gets the plain 404.
    fail error.not_found("It hasn't been approved.")
  }
}

data Issued is Json, Row {
  application_id: Int,
  reference: Text,
  approved_at: Moment,
  is_in_force: Bool,
}

// A modification is lodged after the approval that it modifies, so ids put these in order of issue.
fn list(user: MaybeStaff<Text>, edit tx: Tx, id: Int, paging: owned.Wanted<100>) -> Page<Issued> {
  members = access.development_members(user)
  development_id = error.found(tx.one<Int>("select development_id from {members} where id = {id}"))
  rows: sql.Rows<Issued> = """
    select a.id as application_id, a.reference, approval.made_at as approved_at,
      not exists (
        select 1 from {members} later where later.modifies = a.id and later.status = 'approved'
      ) as is_in_force
    from {members} a join {access.visible_approvals(user)} approval on approval.application_id = a.id
    where a.development_id = {development_id}
    """

  tx.page<Issued>(rows, "application_id", paging.page())
}

fn withdraw(assessor: SignedIn<Text>, edit tx: Tx, id: Int, seen: Seen) -> Saved {
  revisions.make(edit tx, assessor, id, seen, :withdraw)
}
