// The library of standard clauses. Managers publish them, and each change is a new version.
import error
import json { Json }
import server/db { Page, Tx }
import server/http { SignedIn, Staff }
import server/owned
import server/verbs { Verbs }
import ./access { KeyedClause }
import ./assessment { Library, own_prefix }
import ./conditions { Clause }
import ./features { FeatureKeys }
import ./wording { Key, Title, Wording, references }

pub fn add_routes(edit router: http.Router<Text>) {
  router.read("GET /clauses", list)
  router.read("GET /clauses/:key/versions", list_versions)
  router.change("PUT /clauses/:key", publish)
}

const max_clauses = 1000

pub const max_position = 1_000_000_000
pub type Position = Int where 0 <= it <= max_position

fn list(_: SignedIn<Text>, paging: owned.Wanted<100>) -> Page<KeyedClause> {
  db.page<KeyedClause>(access.latest_clauses(), "key", paging.page())
}

fn list_versions(_: SignedIn<Text>, key: Key, paging: owned.Wanted<100>) -> Page<KeyedClause> {
  db.page<KeyedClause>(access.clause_versions().where("key = {key}"), "version desc", paging.page())
}

pub fn find(edit tx: Tx, key: Str) -> Clause? {
  tx.one<Clause>("select * from {access.latest_clauses()} where key = {key}")
}

pub fn library(edit tx: Tx) -> Library {
  Map.of(
    tx.all<KeyedClause>("select * from {access.latest_clauses()}"),
    row => (row.key, row.clause),
  )
}

data NewClause {
  title: Title,
  wording: Wording,
  position: Position,
  triggers: FeatureKeys,
  is_withdrawn: Bool? = none,  // If it's left out, the clause stays withdrawn or in use.
}

NewClause is Json { null_is_none = false }

data Published is Json { version: Int }

fn publish(manager: Staff<Text>, edit tx: Tx, key: Key, new: NewClause) -> Published {
  check_fits_library(key, new.wording, tx.all<Text>("select key from {access.latest_clauses()}"))

  latest = find(edit tx, key)
  var clause = Clause {
    version: latest?.version else 0,
    title: new.title,
    wording: new.wording,
    position: new.position,
    triggers: features.checked(edit tx, "triggers", new.triggers),
    is_withdrawn: new.is_withdrawn else latest?.is_withdrawn else false,
  }

  // Sending a clause again as it is mustn't make the applications that use it outdated.
  if latest != clause {
    clause.version += 1
    versions = access.clause_versions_to_edit(manager)
    tx.execute("update {versions} set is_latest = false where key = {key} and is_latest")
    tx.insert(versions, KeyedClause { key, clause })
  }

  Published { version: clause.version }
}

fn check_fits_library(key: Str, wording: Str, published: [Text]) {
  if key.starts_with(own_prefix) {
    fail error.bad_request("Keys that begin with own- are for assessors.", code: "reserved_key")
  }

  if references(wording).any(target => target != key and not published.has(target)) {
    fail error.bad_request("It refers to a clause that isn't published.", code: "unknown_clause")
  }

  if published.size >= max_clauses and not published.has(key) {
    fail error.conflict("The library has no room for another clause.", code: "too_many_clauses")
  }
}
