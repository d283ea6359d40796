// Bringing all of a draft's outdated conditions up to date in one request.
import json
import keys
import tasks
import server/scenarios { Reply, TestClient }
import ./replies { draft_in, keys_of, named_in, reported, summary_of }
import ./requests {
  add_assessor, amend_at, approve, change, keep, lodge_as, manager, modify_as, publish_clause,
  put_clause, refresh,
}
import ./scenes { with_fence_and_bond, with_fence_filling_and_bond }

with scenarios
with Keys, keys.KeyChecks = scenes.test_keys()

// Withdraws the bond with a new title and wording, which a refresh mustn't take.
fn void_bond() {
  expect put_clause("bond", 40, "Void.", ["pool"], is_withdrawn: true, title: "Void").status()
    == 200
}

fn expect_lists(reply: Reply, refreshed: List<Text>, still_outdated: List<Text>) {
  expect reply.json_at("draft.refreshed") == json.encode(refreshed)
  expect reply.json_at("draft.still_outdated") == json.encode(still_outdated)
}

fn has_neither_list(reply: Reply) -> Bool {
  keys_of(reply).size > 0
    and not reply.contains("refreshed")
    and not reply.contains("still_outdated")
}

const bond_is_flagged: Str = `[{"key":"bond","reason":"lost_cause","causes":[]}]`

// ## What a refresh changes

test "one refresh brings each outdated condition up to date, and moves none" {
  with_fence_filling_and_bond(ann => {
    first = ann.get("/applications/1/revisions/1")
    publish_clause("bond", 40, "Pay $900.", ["pool"])
    publish_clause("fence", 20, "Fence it well.", ["pool"])
    publish_clause("fence", 90, "Fence it to 1.2 m.", ["pool"])

    reply = refresh(ann, 1)
    expect reply.status() == 200 and reply.int_at("revision") == 2
    expect reply.text_at("action") == "refresh" and reply.json_at("draft.moves") == "[]"
    expect summary_of(reply) == [
      "1 fence v3 Fence it to 1.2 m. [pool]",
      "2 filling v1 Meet condition 1. [pool]",
      "3 bond v2 Pay $900. [pool]",
    ]
    expect_lists(reply, ["fence", "bond"], [])
    expect reported(manager()).is_empty()
    expect ann.get("/applications/1/revisions/1").body == first.body

    again = refresh(ann, 1)
    expect again.status() == 200 and again.int_at("revision") == 3
    expect summary_of(again) == summary_of(reply)
    expect_lists(again, [], [])
  })
}

test "a refresh leaves a withdrawn clause as it is, and brings the others up to date" {
  with_fence_filling_and_bond(ann => {
    publish_clause("fence", 20, "Fence it well.", ["pool"])
    void_bond()
    reply = refresh(ann, 1)
    expect summary_of(reply) == [
      "1 fence v2 Fence it well. [pool]",
      "2 filling v1 Meet condition 1. [pool]",
      "3 bond v1 Pay the bond. [pool]",
    ]
    expect_lists(reply, ["fence"], ["bond"])
    expect approve(ann, 1).text_at("code") == "clause_withdrawn"

    _ = keep(ann, 1, "bond", even_if_withdrawn: "true")
    issued = approve(ann, 1)
    expect issued.status() == 201 and has_neither_list(issued)
  })
}

test "a refresh doesn't touch what's left out, or add a clause that's newly needed" {
  with_fence_filling_and_bond(ann => {
    _ = change(ann, 1, "DELETE", "conditions/bond")
    publish_clause("bond", 40, "Pay $900.", ["pool"])
    publish_clause("noise", 50, "Muffle the pump.", ["pool"])
    reply = refresh(ann, 1)
    expect_lists(reply, [], [])
    expect keys_of(reply) == ["fence", "filling"]
    expect reply.json_at("draft.left_out")
      == `[{"key":"bond","title":"Standard","wording":"Pay the bond.","reason":"removed"}]`

    refused = approve(ann, 1)
    expect refused.text_at("code") == "clause_missing" and named_in(refused) == ["noise"]
  })
}

test "a refreshed wording can refer to a condition that the draft lacks, which stops the approval" {
  with_fence_filling_and_bond(ann => {
    publish_clause("fence", 20, "Build it with condition [[crossover]].", ["pool"])
    expect summary_of(refresh(ann, 1))[0]
      == "1 fence v2 Build it with condition [missing: crossover]. [pool]"
    expect approve(ann, 1).text_at("code") == "broken_reference"

    amended = amend_at(ann, 1, ["pool", "drive"], revision: 2)
    expect summary_of(amended)[1] == "2 fence v2 Build it with condition 1. [pool]"
    expect approve(ann, 1).status() == 201
  })
}

test "a refresh flags a condition that loses its last cause, and another doesn't decide that" {
  with_fence_filling_and_bond(ann => {
    publish_clause("bond", 40, "Pay the bond.", ["drive"])
    reply = refresh(ann, 1)
    expect summary_of(reply)[2] == "3 bond v2 Pay the bond. [] lost_cause"
    expect reply.json_at("draft.decisions_needed") == bond_is_flagged

    publish_clause("bond", 40, "Pay $900.", ["drive"])
    again = refresh(ann, 1)
    expect summary_of(again)[2] == "3 bond v3 Pay $900. [] lost_cause"
    expect_lists(again, ["bond"], [])
    expect again.json_at("draft.decisions_needed") == bond_is_flagged
    expect approve(ann, 1).text_at("code") == "decision_needed"
  })
}

// ## The assessor's work

test "a refresh leaves the assessor's words, and takes a condition that they only moved" {
  with_fence_filling_and_bond(ann => {
    words = each(`{"wording":"Use glass."}`, `{"title":"Glass"}`)
    _ = change(ann, 1, "PATCH", "conditions/fence", words)
    _ = change(ann, 1, "PATCH", "conditions/bond", `{"position":5}`)
    edited = change(ann, 1, "POST", "conditions", `{"title":"Trees","wording":"Keep them."}`)
    publish_clause("fence", 20, "Fence it well.", ["drive"])
    publish_clause("bond", 40, "Pay $900.", ["pool"])

    reply = refresh(ann, 1)
    expect summary_of(reply)[0] == "1 bond v2 Pay $900. [pool]"
    var expected = copy draft_in(edited).conditions
    expected[1].causes = []  // The pool no longer calls for the fence.
    expect draft_in(reply).conditions[1..] == expected[1..]
    expect_lists(reply, ["bond"], ["fence"])
    expect reported(manager()) == ["DA-1 fence"]
  })
}

test "a refresh updates a reworded condition's causes and flag, and not its words" {
  with_fence_and_bond(ann => {
    _ = change(ann, 1, "PATCH", "conditions/bond", `{"wording":"Pay $500."}`)
    publish_clause("bond", 20, "Pay.", ["drive"])
    reply = refresh(ann, 1)
    expect summary_of(reply)[1] == "2 bond v1 Pay $500. [] lost_cause"
    expect_lists(reply, [], ["bond"])
    expect approve(ann, 1).text_at("code") == "decision_needed"

    publish_clause("bond", 20, "Pay.", ["pool"])
    expect summary_of(refresh(ann, 1))[1] == "2 bond v1 Pay $500. [pool]"

    publish_clause("bond", 20, "Pay.", ["drive"])
    _ = refresh(ann, 1)
    _ = keep(ann, 1, "bond")
    expect summary_of(refresh(ann, 1))[1] == "2 bond v1 Pay $500. []"
    expect approve(ann, 1).status() == 201
  })
}

test "a retitled condition that was kept follows the features once a refresh gives it a cause" {
  with_fence_and_bond(ann => {
    _ = change(ann, 1, "PATCH", "conditions/bond", `{"title":"Surety"}`)
    publish_clause("bond", 20, "Pay.", ["drive"])
    _ = keep(ann, 1, "bond")
    publish_clause("bond", 20, "Pay $900.", ["pool"])
    reply = refresh(ann, 1)
    expect summary_of(reply)[1] == "2 bond v1 Pay. [pool]"
    expect reply.text_at("draft.conditions.1.title") == "Surety"
    expect summary_of(amend_at(ann, 1, [], revision: 4)) == ["1 bond v1 Pay. [] lost_cause"]
  })
}

test "a refresh doesn't flag a condition that was kept with no cause, nor let it be retired" {
  with_fence_filling_and_bond(ann => {
    publish_clause("bond", 40, "Pay the bond.", ["drive"])
    _ = refresh(ann, 1)
    _ = keep(ann, 1, "bond")
    publish_clause("bond", 40, "Pay $900.", ["drive"])
    expect refresh(ann, 1).json_at("draft.decisions_needed") == "[]"
    expect summary_of(amend_at(ann, 1, [], revision: 4)) == ["1 bond v3 Pay $900. []"]
  })
}

test "a flagged or kept condition that gains a cause in a refresh follows the features again" {
  with_fence_filling_and_bond(ann => {
    publish_clause("bond", 40, "Pay the bond.", ["drive"])
    _ = refresh(ann, 1)
    if each(false, true) { _ = keep(ann, 1, "bond") }
    publish_clause("bond", 40, "Pay the bond.", ["drive", "pool"])

    reply = refresh(ann, 1)
    expect reply.json_at("draft.conditions.2.causes") == `["pool"]`
    expect reply.json_at("draft.decisions_needed") == "[]"
    expect keys_of(amend_at(ann, 1, [], revision: reply.int_at("revision"))).is_empty()
  })
}

test "a keep of a withdrawn clause outlasts a refresh" {
  with_fence_filling_and_bond(ann => {
    void_bond()
    _ = keep(ann, 1, "bond", even_if_withdrawn: "true")
    expect_lists(refresh(ann, 1), [], ["bond"])
    expect reported(manager()) == ["DA-1 bond"]
    expect approve(ann, 1).status() == 201
  })
}

// ## The two lists

test "a refresh's two lists stay with its own revision, whatever is published or changed later" {
  with_fence_filling_and_bond(ann => {
    publish_clause("filling", 30, "Fill it slowly.", ["pool"])
    _ = change(ann, 1, "PATCH", "conditions/fence", `{"wording":"Use glass."}`)
    publish_clause("fence", 20, "Use glass.", ["pool"])
    void_bond()
    reply = refresh(ann, 1)
    expect_lists(reply, ["filling"], ["fence", "bond"])

    publish_clause("filling", 30, "Fill it by hand.", ["pool"])
    expect manager().get("/applications/1/draft").body == reply.body
    _ = change(ann, 1, "POST", "conditions/fence/adopt")
    _ = amend_at(ann, 1, ["pool"], revision: 4)
    expect ann.get("/applications/1/revisions/3").body == reply.body
    for revision in [1, 2, 4, 5] {
      expect has_neither_list(ann.get("/applications/1/revisions/{revision}"))
    }
  })
}

// ## Who may refresh, and when

test "a modification can be refreshed, and its approval can't" {
  with_fence_filling_and_bond(ann => {
    issued = approve(ann, 1)
    publish_clause("filling", 30, "Meet condition [[fence]] first.", ["pool"])
    refused = refresh(ann, 1)
    expect refused.status() == 409 and refused.text_at("code") == "closed"

    expect modify_as(ann, 1, "DA-1/A", ["pool"]).json_at("draft.changes") == "[]"
    reply = refresh(ann, 2)
    expect_lists(reply, ["filling"], [])
    expect reply.json_at("draft.changes") == `[{"key":"filling","kind":"reworded","from":2,"to":2}]`
    expect ann.get("/applications/1/approval").body == issued.body
  })
}

test "only its assessor refreshes an application, at its latest revision" {
  with_fence_filling_and_bond(ann => {
    bob = add_assessor("bob")
    _ = lodge_as(bob, "DA-2", ["pool"])
    publish_clause("fence", 20, "Fence it well.", ["pool"])
    for other in [bob, manager()] { expect refresh(other, 1).status() == 404 }

    expect ann.post("/applications/1/refresh", "").status() == 400
    stale = ann.post("/applications/1/refresh?revision=2", "")
    expect stale.status() == 409 and stale.text_at("code") == "stale_revision"

    expect ann.post("/applications/1/refresh?revision=1", "").status() == 200
    expect reported(manager()) == ["DA-2 fence"]
  })
}

// ## Races

test "of a refresh and a rewording at once, one is saved, and no saved words are lost" {
  with_fence_filling_and_bond(ann => {
    publish_clause("fence", 20, "Fence it well.", ["pool"])
    refresher = each(0, 1)
    replies = tasks.map_index(2, index => {
      if index == refresher { return ann.post("/applications/1/refresh?revision=1", "") }
      ann.patch("/applications/1/conditions/fence?revision=1", `{"wording":"Use glass."}`)
    })

    by_status = replies.sorted_by(reply => reply.status())
    expect by_status[0].status() == 200 and by_status[1].text_at("code") == "stale_revision"
    is_refreshed = replies[refresher].status() == 200
    expect summary_of(refresh(ann, 1))[0]
      == if is_refreshed {
        "1 fence v2 Fence it well. [pool]"
      } else {
        "1 fence v1 Use glass. [pool]"
      }
  })
}

test "a refresh at the same time as a withdrawal goes wholly by the library before it or after" {
  with_fence_filling_and_bond(ann => {
    publish_clause("bond", 40, "Pay $900.", ["pool"])
    refresher = each(0, 1)
    _ = tasks.map_index(2, index => {
      if index == refresher { expect refresh(ann, 1).status() == 200 } else { void_bond() }
    })

    saved = ann.get("/applications/1/draft")
    if summary_of(saved)[2] == "3 bond v2 Pay $900. [pool]" {
      expect_lists(saved, ["bond"], [])
    } else {
      expect summary_of(saved)[2] == "3 bond v1 Pay the bond. [pool]"
      expect_lists(saved, [], ["bond"])
    }
  })
}
