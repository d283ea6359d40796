// Closing an application, by issuing its approval or by withdrawing it.
import error
import server/db { Tx }
import server/http { MaybeStaff, SignedIn }
import server/verbs { Verbs }
import ./clauses
import ./history { Revision }
import ./revisions { Saved, Seen }

pub fn add_routes(edit router: http.Router<Text>) {
  router.change_then("POST /applications/:id/approval", approve, history.reply_created)
  router.query("GET /applications/:id/approval", show)
  router.change_then("POST /applications/:id/withdrawal", withdraw, history.reply)
}

fn approve(assessor: SignedIn<Text>, edit tx: Tx, id: Int, seen: Seen) -> Saved {
  library = clauses.library(edit tx)
  revisions.make(edit tx, assessor, id, seen, :approve(library))
}

fn show(user: MaybeStaff<Text>, edit tx: Tx, id: Int) -> Revision {
  latest = history.show_latest(user, edit tx, id)
  if latest.draft.status != :approved { fail error.not_found("It hasn't been approved.") }
  latest
}

fn withdraw(assessor: SignedIn<Text>, edit tx: Tx, id: Int, seen: Seen) -> Saved {
  revisions.make(edit tx, assessor, id, seen, :withdraw)
}
