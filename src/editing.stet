// The routes by which an assessor edits an application's conditions, and decides the flagged ones.
import error
import json { Json }
import server/db { Tx }
import server/http { SignedIn }
import server/verbs { Verbs }
import ./access
import ./assessment { Edit }
import ./clauses { Position, max_position }
import ./errors
import ./history
import ./revisions { Saved, Seen }
import ./wording { Key, Title, Wording }

pub fn add_routes(edit router: http.Router<Text>) {
  router.change_then("POST /applications/:id/conditions", add, history.reply_created)
  router.change_then("PATCH /applications/:id/conditions/:key", revise, history.reply)
  router.change_then("DELETE /applications/:id/conditions/:key", remove, history.reply)
  router.change_then("POST /applications/:id/conditions/:key/keep", keep, history.reply)
  router.change_then("POST /applications/:id/conditions/:key/adopt", adopt, history.reply)
  router.change_then("POST /applications/:id/refresh", refresh, history.reply)
}

data NewCondition is Json { title: Title, wording: Wording, position: Position? = none }

fn add(assessor: SignedIn<Text>, edit tx: Tx, id: Int, seen: Seen, new: NewCondition) -> Saved {
  revisions.make(edit tx, assessor, id, seen, :add(new.title, new.wording, new.position))
}

data Revised is Json { title: Title? = none, wording: Wording? = none, position: Int? = none }

fn revise(
  assessor: SignedIn<Text>,
  edit tx: Tx,
  id: Int,
  key: Key,
  seen: Seen,
  sent: Revised,
) -> Saved {
  if sent.position is some(position) { check_position(assessor, edit tx, id, key, position) }
  parts = Edit { title: sent.title, wording: sent.wording, position: sent.position }
  revisions.make(edit tx, assessor, id, seen, :revise(key, parts))
}

// A position that was chosen for the assessor can be past the limit, and they may send that back.
fn check_position(assessor: SignedIn<Text>, edit tx: Tx, id: Int, key: Key, position: Int) {
  if Position.of(position) is not none { return }
  current = tx.one<Int>("""
    select position from {access.own_conditions(assessor)} where application_id = {id} and key = {key}
    """)

  if position != current {
    fail error.with_field(error.bad_request("must be 0 to {max_position}"), "position")
  }
}

fn remove(assessor: SignedIn<Text>, edit tx: Tx, id: Int, key: Key, seen: Seen) -> Saved {
  revisions.make(edit tx, assessor, id, seen, :remove(key))
}

// A Bool would take other words for true too, such as "1".
type TrueOrFalse = Text where it == "true" or it == "false", "must be true or false"
data Keeping is http.Query { even_if_withdrawn: TrueOrFalse = "false" }

fn keep(
  assessor: SignedIn<Text>,
  edit tx: Tx,
  id: Int,
  key: Key,
  seen: Seen,
  query: http.Later<Keeping>,
) -> Saved {
  clause = clauses.find(edit tx, key)
  latest = revisions.load_as_seen(edit tx, assessor, id, seen)
  latest.assessment.check_open_with(key) catch refusal { fail errors.for_refusal(refusal) }

  // The query is read last, so that its 400 comes after the refusals above.
  even_if_withdrawn = query.read().even_if_withdrawn == "true"
  revisions.make_next(edit tx, assessor, latest, :keep(key, clause, even_if_withdrawn))
}

fn adopt(assessor: SignedIn<Text>, edit tx: Tx, id: Int, key: Key, seen: Seen) -> Saved {
  clause = error.found(clauses.find(edit tx, key))
  revisions.make(edit tx, assessor, id, seen, :adopt(key, clause))
}

fn refresh(assessor: SignedIn<Text>, edit tx: Tx, id: Int, seen: Seen) -> Saved {
  library = clauses.library(edit tx)
  revisions.make(edit tx, assessor, id, seen, :refresh(library))
}
