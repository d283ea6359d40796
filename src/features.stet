// The features that a proposal can have. Managers list them, so that a misspelled one in an
// amendment is refused, and doesn't retire the clauses of the one that was meant.
import error
import json { Json }
import server/db { Page, Tx }
import server/http { SignedIn, Staff }
import server/owned
import server/verbs { Verbs }
import ./access { Feature }
import ./wording { Key, is_prose }

pub fn add_routes(edit router: http.Router<Text>) {
  router.read("GET /features", list)
  router.change("PUT /features/:key", put)
}

fn list(_: SignedIn<Text>, paging: owned.Wanted<100>) -> Page<Feature> {
  db.page<Feature>(access.features(), "key", paging.page())
}

// A name is never in a draft, so a title's rules about references don't apply to it.
type Name = Text where it.size <= 200 and is_prose(it), "must be 1 to 200 bytes of printable text"
data Named is Json { name: Name }

fn put(manager: Staff<Text>, edit tx: Tx, key: Key, named: Named) {
  tx.execute("""
    insert into {access.features_to_edit(manager)} (key, name) values ({key}, {named.name})
    on conflict (key) do update set name = excluded.name
    """)
}

pub type FeatureKeys = List<Key> where it.size <= 200

// Returns the keys in order and without repeats, or fails with 400 if one isn't a feature's.
pub fn checked(edit tx: Tx, field: Str, keys: FeatureKeys) -> List<Text> {
  known = tx.all<Text>("select key from {access.features()} where key = any({keys})")
  if keys.find_where(key => not known.has(key)) is some(index) {
    unknown = error.bad_request("There's no such feature.", code: "unknown_feature")
    fail error.with_field(unknown, "{field}[{index}]")
  }

  known.sorted()
}
