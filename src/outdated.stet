// The report of open applications whose drafts use an old version of a clause. Withdrawing a clause
// makes a version too, so those are included.
import json { Json }
import sql { Row }
import server/db { Page }
import server/http { MaybeStaff }
import server/owned
import server/verbs { Verbs }
import ./access
import ./wording { Key }

pub fn add_routes(edit router: http.Router<Text>) { router.read("GET /outdated-clauses", list) }

data OutdatedUse is Json, Row {
  application_id: Int,
  reference: Text,
  assessor_id: Int,
  clause: Text,
  version_used: Int,
  latest_version: Int,
  is_withdrawn: Bool,
  is_edited: Bool,
}

data Filter is http.Query { clause: Key? = none }

fn list(user: MaybeStaff<Text>, filter: Filter, paging: owned.Wanted<100>) -> Page<OutdatedUse> {
  var rows: sql.Rows<OutdatedUse> = """
    select c.application_id, a.reference, a.assessor_id, c.key as clause, c.is_edited,
      c.clause_version as version_used, latest.version as latest_version, latest.is_withdrawn
    from {access.visible_applications(user)} a
      join {access.visible_conditions(user)} c on c.application_id = a.id
      join {access.latest_clauses()} latest on latest.key = c.key
    where a.status = 'open' and c.standing in ('triggered', 'kept') and c.clause_version < latest.version
    """

  if filter.clause is some(key) { rows = rows.where("clause = {key}") }
  db.page<OutdatedUse>(rows, "application_id, clause", paging.page())
}
