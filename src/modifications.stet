// Lodging a modification, which is a new application that starts from another's approval.
import error
import json { Json }
import sql { Row }
import server/db { Tx }
import server/http { Created, MaybeStaff }
import server/verbs { Verbs }
import ./access
import ./applications { Label, Origin }
import ./assessment { Status }
import ./features { FeatureKeys }
import ./history { Revision }
import ./revisions { RevisionId, Saved }

pub fn add_routes(edit router: http.Router<Text>) {
  router.change_then("POST /applications/:id/modifications", lodge, reply)
}

data NewModification is Json { reference: Label, features: FeatureKeys }
data Modified is Row { id: Int, site: Text, status: Status, development_id: Int }

fn lodge(user: MaybeStaff<Text>, edit tx: Tx, id: Int, new: NewModification) -> Saved {
  modified = error.found(tx.one<Modified>("""
    select id, site, status, {access.development_id} as development_id
    from {access.visible_applications(user)} where id = {id}
    """))

  proposed = features.checked(edit tx, "features", new.features)
  check_can_be_modified(user, edit tx, modified)

  origin = Origin { modifies: id, development_id: modified.development_id }
  lodged = applications.insert(user.caller, edit tx, new.reference, modified.site, origin)
  revisions.inherit(edit tx, user, lodged, id)
  revisions.make_first(edit tx, user.caller, lodged, proposed)
}

fn check_can_be_modified(user: MaybeStaff<Text>, edit tx: Tx, modified: Modified) {
  if modified.status != :approved {
    fail error.conflict("The application hasn't been approved.", code: "not_approved")
  }

  successor = tx.one<Status>("""
    select status from {access.development_members(user)}
    where modifies = {modified.id} and status <> 'withdrawn'
    """)

  if successor == :approved {
    fail error.conflict("That approval is no longer in force.", code: "superseded")
  }

  if successor == :open {
    fail error.conflict("That approval has an open modification.", code: "modification_open")
  }
}

fn reply(user: MaybeStaff<Text>, edit tx: Tx, id: RevisionId) -> Created<Revision>? {
  history.reply_created(user.caller, edit tx, id)
}
