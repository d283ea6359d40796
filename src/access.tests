import json
import server/access_test { Customer }
import server/scenarios { anonymous }
import server/two_worlds
import ./requests { add_assessor, amend_at, lodge_as, manager, modify_as, publish_clause }
import ./scenes { with_library }

with scenarios
with Keys, keys.KeyChecks = scenes.test_keys()

fn set_up_assessor(name: Str) -> Customer {
  assessor = add_assessor(name)
  paths = List.filled_by(12, index => {
    "/applications/{lodge_as(assessor, "{name}-{index}", ["pool", "driveway"]).int_at("application_id")}"
  })

  // Each route gets one request that works. The last applications are left at revision 1, so that
  // the same requests can be tried on them.
  words = json.object()
    .put("title", "Gate")
    .put("position", 500)
    .put("wording", "The words of {name}.")
    .finish()
  _ = assessor.post("{paths[0]}/amendments?revision=1", `{"features":["spa"]}`)
  _ = assessor.post("{paths[1]}/conditions?revision=1", words)
  _ = assessor.patch("{paths[2]}/conditions/fence?revision=1", words)
  _ = assessor.delete("{paths[3]}/conditions/fence?revision=1")
  _ = assessor.post("{paths[4]}/conditions/fence/keep?revision=1", "")
  _ = assessor.post("{paths[5]}/conditions/fence/adopt?revision=1", "")
  _ = assessor.post("{paths[6]}/withdrawal?revision=1", "")
  _ = assessor.post("{paths[7]}/approval?revision=1", "")
  _ = assessor.get("{paths[7]}/approval")
  _ = assessor.get("{paths[7]}/approvals")

  // This approval is left with no modification, so that one can be tried on it.
  _ = assessor.post("{paths[8]}/approval?revision=1", "")

  modification = json.object().put("reference", "{name}-7/A").put("features", ["spa"]).finish()
  _ = assessor.post("{paths[7]}/modifications", modification)

  _ = assessor.post("{paths[9]}/refresh?revision=1", "")

  // This clause is for one assessor alone, so that its new version can't change the other's report.
  clause = "clause{paths[0].replace("/", "-")}"
  publish_clause(clause, 1, "Seal it.", [])
  for path in paths[..2] {
    _ = assessor.post("{path}/conditions/{clause}/adopt?revision=2", "")
  }

  publish_clause(clause, 1, "Seal it well.", [])

  Customer {
    people: [assessor],
    staff: [manager()],
    staff_only: [
      "/accounts/*",
      "PUT /features/:key",
      "PUT /clauses/:key",
      "PUT /applications/:id/assessor",
    ],
  }
}

// This finds each route by itself, and fails if one assessor can see or change another's work.
test "each route keeps assessors apart" {
  set_time_limit(5m)
  access_test.run(with_library, set_up_assessor, [
    :shared("GET /features"),
    :shared("GET /clauses/*"),
  ])
}

// Ids and references do show that an application exists, so the secret is what's done to one.
test "no reply to an assessor depends on what another has done" {
  set_time_limit(5m)
  two_worlds.run(with_library, worlds => {
    (ann, bo) = (add_assessor("ann"), add_assessor("bo"))
    _ = lodge_as(ann, "DA-1", ["pool"])
    _ = lodge_as(ann, "DA-2", ["pool"])
    _ = lodge_as(bo, "DA-3", ["pool"])
    publish_clause("fence", 20, "Fence it well.", ["pool", "spa"])

    words = `{"title":"Gate","wording":"Use glass."}`
    _ = worlds.secretly(owner: ann, outsiders: [bo, anonymous()], () => {
      expect ann.patch("/applications/1/conditions/fence?revision=1", words).status() == 200
      expect amend_at(ann, 1, ["driveway"], revision: 2).status() == 200
      ann.post("/applications/2/approval?revision=1", "")
    })

    // Each of these revisions is the latest in one of the worlds.
    for (id, revision) in [(1, 1), (1, 3), (2, 1), (2, 2)] {
      (path, query) = ("/applications/{id}", "?revision={revision}")
      _ = bo.post("{path}/amendments{query}", `{"features":[]}`)
      _ = bo.post("{path}/conditions{query}", words)
      _ = bo.post("{path}/conditions/crossover/keep{query}", "")
      _ = bo.post("{path}/conditions/crossover/keep{query}&even_if_withdrawn=maybe", "")
      _ = bo.post("{path}/refresh{query}", "")
      _ = bo.post("{path}/approval{query}", "")
      _ = bo.post("{path}/withdrawal{query}", "")
      _ = modify_as(bo, id, "DA-4", ["pool"])
    }

    _ = lodge_as(bo, "DA-2", [])
    worlds.also_get(["/applications?status=approved", "/outdated-clauses?limit=1"])
  })
}
