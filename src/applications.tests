import keys
import tasks
import server/scenarios { kill, start }
import server/test_db
import ./replies { keys_of }
import ./requests { add_assessor, amend_at, lodge_as, manager }
import ./scenes { with_library, with_rows_before, with_server }

with scenarios
with Keys, keys.KeyChecks = scenes.test_keys()

test "an amendment adds and retires clauses, and earlier drafts are kept" {
  with_library(() => {
    ann = add_assessor("ann")
    first = lodge_as(ann, "DA-1", ["pool", "spa"])
    expect first.status() == 201 and keys_of(first) == ["fence", "filling"]
    expect first.text_at("draft.conditions.1.text") == "Meet condition 1 before filling."

    second = amend_at(ann, 1, ["pool", "spa", "driveway"], revision: 1)
    expect second.text_at("draft.conditions.2.text") == "Meet condition 2 before filling."
    expect keys_of(amend_at(ann, 1, ["spa"], revision: 2)) == ["fence"]

    kill()
    start([])
    expect ann.get("/applications/1/draft").json_at("draft.conditions.0.causes") == `["spa"]`
    expect keys_of(amend_at(ann, 1, [], revision: 3)).is_empty()
    expect ann.get("/applications/1/revisions/1").body == first.body
    expect ann.get("/applications/1/revisions").int_at("items.size") == 4
  })
}

test "a refused request saves nothing" {
  with_library(() => {
    ann = add_assessor("ann")
    first = lodge_as(ann, "DA-1", ["pool"])
    expect lodge_as(ann, "DA-1", []).text_at("code") == "reference_taken"
    expect lodge_as(ann, "DA-1", ["pol"]).text_at("code") == "reference_taken"
    expect lodge_as(ann, "DA-2", ["pol"]).text_at("code") == "unknown_feature"
    expect amend_at(ann, 1, ["pol"], revision: 1).text_at("code") == "unknown_feature"
    expect amend_at(ann, 1, [], revision: 2).text_at("code") == "stale_revision"
    expect ann.post("/applications/1/amendments", `{"features":[]}`).status() == 400
    for body in [`{}`, `{"features":null}`] {
      expect ann.post("/applications/1/amendments?revision=1", body).status() == 400
    }

    expect ann.get("/applications/1/draft").body == first.body
    expect ann.get("/applications").int_at("items.size") == 1
  })
}

test "a manager sees every application, and only its assessor changes it" {
  with_library(() => {
    (ann, bo) = (add_assessor("ann"), add_assessor("bo"))
    _ = lodge_as(ann, "DA-1", ["pool"])
    for path in ["", "/draft", "/revisions", "/revisions/1"] {
      expect manager().get("/applications/1{path}").status() == 200
      expect bo.get("/applications/1{path}").status() == 404
    }

    expect manager().get("/applications?status=open").int_at("items.size") == 1
    expect manager().get("/applications?status=approved").int_at("items.size") == 0
    expect bo.get("/applications").int_at("items.size") == 0
    expect amend_at(bo, 1, [], revision: 1).status() == 404
      and amend_at(manager(), 1, [], revision: 1).status() == 404
  })
}

test "a manager hands an application to another assessor" {
  with_library(() => {
    (ann, bo) = (add_assessor("ann"), add_assessor("bo"))
    _ = lodge_as(ann, "DA-1", ["pool"])
    expect bo.put("/applications/1/assessor", `{"assessor_id":3}`).status() == 403
    expect manager().put("/applications/1/assessor", `{"assessor_id":9}`).status() == 400
    expect manager().put("/applications/1/assessor", `{"assessor_id":3}`).status() == 204

    expect amend_at(ann, 1, [], revision: 1).status() == 404
      and ann.get("/applications/1/revisions/1").status() == 404
    expect amend_at(bo, 1, [], revision: 1).int_at("author_id") == 3
    expect bo.get("/applications/1/revisions/1").int_at("author_id") == 2
  })
}

test "a reference can't be lodged again in another case, or with spaces at its ends" {
  with_library(() => {
    (ann, bo) = (add_assessor("ann"), add_assessor("bo"))
    _ = lodge_as(ann, "DA-1", ["pool"])
    for again in [lodge_as(ann, "da-1", []), lodge_as(bo, " DA-1 ", [])] {
      expect again.status() == 409 and again.text_at("code") == "reference_taken"
    }

    expect lodge_as(ann, "DA- 1", []).status() == 201
    id = lodge_as(ann, "Da-2 ", []).int_at("application_id")
    expect ann.get("/applications/{id}").text_at("reference") == "Da-2 "
    expect lodge_as(ann, "DA-2", []).text_at("code") == "reference_taken"
  })
}

// These are all different references. Only A to Z have a case, and only a space is trimmed.
const distinct_references: List<Text> = [
  "az-1",
  "az- 1",
  "a z-1",
  "az_1",
  "az-1\t",
  "az-é",
  "az-É",
  "az[",
  "az\{",
  "az%",
]

fn spellings_of(reference: Str) -> List<Text> {
  [copy reference, reference.upper_ascii(), reference.replace("z", "Z")].flat_map(cased => {
    ["{cased}", " {cased}", "{cased}  ", "  {cased} "]
  })
}

test "a reference is lodged once, in whichever spelling comes first" {
  set_time_limit(120s)
  with_server(() => {
    assessors = [add_assessor("ann"), add_assessor("bo")]
    for index, reference in distinct_references {
      spellings = spellings_of(reference)
      id = lodge_as(assessors[0], spellings[index], []).int_at("application_id")
      expect manager().get("/applications/{id}").text_at("reference") == spellings[index]

      for turn, spelling in spellings {
        again = lodge_as(assessors[turn % 2], spelling, [])
        expect again.status() == 409 and again.text_at("code") == "reference_taken"
      }
    }
  })
}

test "of several spellings of a reference that are lodged at once, one is saved" {
  with_library(() => {
    assessors = ["ann", "bo", "cy"].map(name => add_assessor(name))
    spellings = ["DA-1", "da-1", "DA-1 "]
    replies = tasks.map_index(3, index => lodge_as(assessors[index], spellings[index], ["pool"]))
    expect replies.map(reply => reply.status()).sorted() == [201, 409, 409]
    expect manager().get("/applications").int_at("items.size") == 1
  })
}

const old_duplicates: Sql = """
  insert into application (reference, site, assessor_id, status) values
    ('DA-1', 'A site', 1, 'withdrawn'), ('da-1', 'A site', 1, 'approved'),
    ('DA-1 ', 'A site', 1, 'open'), (' Da-1', 'A site', 1, 'open'), ('DA-2', 'A site', 1, 'open')
  """

test "duplicate references that were already saved still work, and can't be added to" {
  with_rows_before(:add_kept_at_version, [old_duplicates], () => {
    for index, reference in ["DA-1", "da-1", "DA-1 ", " Da-1", "DA-2"] {
      expect manager().get("/applications/{index + 1}").text_at("reference") == reference
      for spelling in spellings_of(reference) {
        expect lodge_as(manager(), spelling, []).text_at("code") == "reference_taken"
      }
    }

    ann = add_assessor("ann")
    for id in 3..=5 {
      path = "/applications/{id}"
      expect manager().put("{path}/assessor", `{"assessor_id":2}`).status() == 204
      expect ann.post("{path}/amendments?revision=0", `{"features":[]}`).status() == 200
      expect ann.post("{path}/approval?revision=1", "").status() == 201
    }

    // The migration turned the database's rules back on.
    with db.Pool = db.new_pool(), db.Db = test_db.of_scene() {
      expect db.execute("update application set status = 'open' where id = 2") fails
    }
  })
}
