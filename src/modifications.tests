// Modifying an approval, and the line of approvals that makes up a development.
import json
import keys
import sql
import tasks
import server/scenarios { Reply, TestClient, wait }
import server/test_db
import ./replies { draft_in, expect_refusal, keys_of }
import ./requests {
  add_assessor, add_manager, approve, change, keep, lodge_as, manager, modify_as, publish_clause,
}
import ./scenes { with_approval, with_fence_and_bond, with_rows_before }

with scenarios
with Keys, keys.KeyChecks = scenes.test_keys()

// Returns each of a draft's changes as its key, kind, `from` and `to`, with a dash for no number.
fn changes_in(reply: Reply) -> List<Text> {
  draft_in(reply).changes.map(entries => {
    entries.map(entry => "{entry.key} {entry.kind} {or_dash(entry.from)} {or_dash(entry.to)}")
  }) else panic("a modification's draft has changes")
}

fn or_dash(number: Int?) -> Text {
  if number is some(shown) { "{shown}" } else { "-" }
}

// Returns each approval of the development as its reference, and whether it's in force.
fn approvals_of(reader: TestClient, id: Int) -> List<(Text, Bool)> {
  reply = reader.get("/applications/{id}/approvals")
  List.filled_by(reply.int_at("items.size"), index => {
    (reply.text_at("items.{index}.reference"), reply.json_at("items.{index}.is_in_force") == "true")
  })
}

// ## What a modification starts from

test "a modification starts from the approval, and leaves it as it was" {
  with_approval(ann => {
    issued = ann.get("/applications/1/approval")
    lodged = modify_as(ann, 1, "DA-1/A", ["pool", "drive"])
    expect lodged.status() == 201 and lodged.int_at("revision") == 1
    expect keys_of(lodged) == ["crossover", "fence", "filling", "own-1"]
    expect lodged.text_at("draft.conditions.1.text") == "Use glass."
    expect lodged.text_at("draft.conditions.2.text") == "Meet condition 2."
    expect lodged.text_at("draft.left_out.0.key") == "bond"
    expect lodged.json_at("draft.decisions_needed") == "[]"
    expect lodged.json_at("draft.moves.1") == `{"key":"fence","from":1,"to":2}`
    expect changes_in(lodged) == [
      "crossover added - 1",
      "fence renumbered 1 2",
      "filling renumbered 2 3",
      "own-1 renumbered 3 4",
    ]

    for id in [1, 2] { expect approvals_of(ann, id) == [("DA-1", true)] }

    expect approve(ann, 2).status() == 201
    expect changes_in(ann.get("/applications/2/approval")) == changes_in(lodged)
    for id in [1, 2] {
      expect approvals_of(ann, id) == [("DA-1", false), ("DA-1/A", true)]
    }

    expect ann.get("/applications/1/approval").body == issued.body
  })
}

test "a modification keeps the versions of its clauses, and the keys of its own conditions" {
  with_approval(ann => {
    publish_clause("filling", 30, "Meet condition [[fence]] first.", ["pool"])
    lodged = modify_as(ann, 1, "DA-1/A", ["pool"])
    expect lodged.int_at("draft.conditions.1.clause_version") == 1
    expect lodged.json_at("draft.moves") == "[]" and lodged.json_at("draft.changes") == "[]"

    report = manager().get("/outdated-clauses")
    expect report.int_at("items.size") == 1 and report.int_at("items.0.application_id") == 2
    expect report.text_at("items.0.clause") == "filling"

    reworded = change(ann, 2, "PATCH", "conditions/fence", `{"wording":"Use steel."}`)
    expect changes_in(reworded) == ["fence reworded 1 1"]
    undone = change(ann, 2, "PATCH", "conditions/fence", `{"wording":"Use glass."}`)
    expect changes_in(undone).is_empty()

    _ = change(ann, 2, "POST", "conditions/filling/adopt")
    added = change(ann, 2, "POST", "conditions", `{"title":"Gate","wording":"Lock it."}`)
    expect keys_of(added) == ["fence", "filling", "own-1", "own-2"]
    expect changes_in(added) == ["filling reworded 2 2", "own-2 added - 4"]
  })
}

test "an inherited rewording that loses its cause waits for a decision" {
  with_approval(ann => {
    lodged = modify_as(ann, 1, "DA-1/A", ["drive"])
    expect keys_of(lodged) == ["crossover", "fence", "own-1"]
    expect lodged.json_at("draft.decisions_needed")
      == `[{"key":"fence","reason":"lost_cause","causes":[]}]`
    expect changes_in(lodged)
      == ["crossover added - 1", "fence renumbered 1 2", "filling deleted 2 -"]
    expect_refusal(approve(ann, 2), "decision_needed")

    _ = change(ann, 2, "DELETE", "conditions/fence")
    issued = approve(ann, 2)
    expect issued.status() == 201
    expect changes_in(issued)
      == ["crossover added - 1", "fence deleted 1 -", "filling deleted 2 -", "own-1 renumbered 3 2"]
  })
}

test "after a modification is withdrawn, the next starts from the approval again" {
  with_approval(ann => {
    _ = modify_as(ann, 1, "DA-1/A", ["pool"])
    _ = change(ann, 2, "PATCH", "conditions/fence", `{"position":60}`)
    moved = change(ann, 2, "PATCH", "conditions/own-1", `{"position":5}`)
    expect moved.text_at("draft.conditions.1.text") == "Meet condition 3."
    expect changes_in(moved)
      == ["own-1 renumbered 3 1", "filling renumbered 2 2", "fence renumbered 1 3"]

    withdrawn = change(ann, 2, "POST", "withdrawal")
    expect withdrawn.status() == 200 and changes_in(withdrawn) == changes_in(moved)
    for id in [1, 2] { expect approvals_of(ann, id) == [("DA-1", true)] }
    expect_refusal(modify_as(ann, 2, "DA-1/B", ["pool"]), "not_approved")

    again = modify_as(ann, 1, "DA-1/B", ["pool"])
    expect keys_of(again) == ["fence", "filling", "own-1"] and changes_in(again).is_empty()
    expect approve(ann, again.int_at("application_id")).status() == 201
  })
}

test "a withdrawn clause that was kept stays in the next draft, and has to be kept again" {
  with_approval(ann => {
    _ = modify_as(ann, 1, "DA-1/A", ["pool"])
    publish_clause("filling", 30, "Meet condition [[fence]].", ["pool"], is_withdrawn: true)
    _ = keep(ann, 2, "filling", even_if_withdrawn: "true")
    expect approve(ann, 2).status() == 201

    lodged = modify_as(ann, 2, "DA-1/B", ["pool"])
    expect keys_of(lodged) == ["fence", "filling", "own-1"] and changes_in(lodged).is_empty()
    expect_refusal(approve(ann, 3), "clause_withdrawn", ["filling"])

    _ = keep(ann, 3, "filling", even_if_withdrawn: "true")
    expect approve(ann, 3).status() == 201
    expect approvals_of(ann, 1) == [("DA-1", false), ("DA-1/A", false), ("DA-1/B", true)]
  })
}

test "an inherited removal that gains a cause stays out, and waits for a decision" {
  with_approval(ann => {
    publish_clause("bond", 40, "Pay the bond.", ["pool", "drive"])
    lodged = modify_as(ann, 1, "DA-1/A", ["pool", "drive"])
    expect keys_of(lodged) == ["crossover", "fence", "filling", "own-1"]
    expect lodged.json_at("draft.decisions_needed")
      == `[{"key":"bond","reason":"new_cause","causes":["drive","pool"]}]`
    expect not lodged.json_at("draft.changes").contains("bond")
    expect_refusal(approve(ann, 2), "decision_needed")

    kept = keep(ann, 2, "bond")
    expect keys_of(kept) == ["crossover", "fence", "filling", "bond", "own-1"]
    expect changes_in(kept).last_items(2) == ["bond added - 4", "own-1 renumbered 3 5"]
  })
}

// ## A development's approvals

test "a development's list of approvals is empty until one is issued, and has no other's" {
  with_approval(ann => {
    _ = lodge_as(ann, "DA-2", ["pool"])
    expect approvals_of(ann, 2).is_empty() and approvals_of(manager(), 2).is_empty()
    expect ann.get("/applications/2/approval").text_at("error") == "It hasn't been approved."
    expect manager().get("/applications/9/approvals").status() == 404

    _ = approve(ann, 2)
    expect approvals_of(ann, 1) == [("DA-1", true)] and approvals_of(ann, 2) == [("DA-2", true)]
  })
}

test "a development's approvals are paged oldest first, with the time of each" {
  with_approval(ann => {
    for id in [1, 2] {
      _ = modify_as(ann, id, "DA-1/{id}", ["pool"])
      wait(1m)
      _ = approve(ann, id + 1)
    }

    var query = "?limit=1"
    for id in 1..=3 {
      page = manager().get("/applications/2/approvals{query}")
      issued = json.object()
        .put("application_id", id)
        .put("reference", ann.get("/applications/{id}").text_at("reference"))
        .put("approved_at", ann.get("/applications/{id}/approval").text_at("made_at"))
        .put("is_in_force", id == 3)

      expect page.json_at("items") == "[{issued.finish()}]"
      if id < 3 { query = "?limit=1&after={page.text_at("next")}" }
    }
  })
}

// ## Who sees what

test "the assessors of a development share its approvals, and nothing else" {
  with_approval(ann => {
    bob = add_assessor("bob")
    expect modify_as(bob, 1, "DA-1/A", ["pool"]).status() == 404
    for path in ["approvals", "approval"] {
      expect bob.get("/applications/1/{path}").status() == 404
    }

    expect modify_as(manager(), 1, "DA-1/A", ["pool"]).status() == 201
    expect manager().put("/applications/2/assessor", `{"assessor_id":3}`).status() == 204
    expect approvals_of(bob, 1) == [("DA-1", true)]
    expect bob.get("/applications/1/approval").body == ann.get("/applications/1/approval").body
    expect_hidden(bob, 1)
    listed = bob.get("/applications")
    expect listed.int_at("items.size") == 1 and listed.int_at("items.0.id") == 2
    expect_hidden(ann, 2)
    expect ann.get("/applications/2/approval").body == ann.get("/applications/9/approval").body
    expect ann.get("/applications/2/approval").status() == 404

    issued = approve(bob, 2)
    expect issued.status() == 201 and ann.get("/applications/2/approval").body == issued.body
    expect_hidden(ann, 2)
  })
}

fn expect_hidden(assessor: TestClient, id: Int) {
  for path in ["", "/draft", "/revisions", "/revisions/1"] {
    expect assessor.get("/applications/{id}{path}").status() == 404
  }

  expect modify_as(assessor, id, "DA-1/B", ["pool"]).status() == 404
  expect change(assessor, id, "POST", "withdrawal").status() == 404
}

test "a modification's assessor reads the approvals until it's handed on, even if it's withdrawn" {
  with_approval(ann => {
    (bob, cy) = (add_assessor("bob"), add_assessor("cy"))
    _ = lodge_as(bob, "DA-2", [])
    _ = modify_as(ann, 1, "DA-1/A", ["pool"])
    for id in [3, 4] {
      _ = manager().put("/applications/3/assessor", "\{\"assessor_id\":{id}}")
    }

    for path in ["1/approvals", "3/approvals", "1/approval"] {
      expect bob.get("/applications/{path}").status() == 404
    }

    _ = change(cy, 3, "POST", "withdrawal")
    _ = modify_as(ann, 1, "DA-1/B", ["pool"])
    issued = approve(ann, 4)
    expect approvals_of(cy, 3) == [("DA-1", false), ("DA-1/B", true)]
    expect cy.get("/applications/4/approval").body == issued.body
    expect ann.get("/applications/3/approval").status() == 404
  })
}

// ## What differs from the approval

test "an entry of changes has the form of a move, and only a modification has any" {
  with_approval(ann => {
    expect modify_as(ann, 1, "DA-1/A", ["drive"]).json_at("draft.changes")
      == `[{"key":"crossover","kind":"added","to":1},`
        + `{"key":"fence","kind":"renumbered","from":1,"to":2},`
        + `{"key":"filling","kind":"deleted","from":2}]`
    expect not ann.get("/applications/1/approval").contains("changes")
    expect not lodge_as(ann, "DA-2", ["pool"]).contains("changes")
  })
}

test "a new title is a rewording, but a new position, version or cause isn't a change by itself" {
  with_approval(ann => {
    publish_clause("filling", 35, "Meet condition [[fence]].", ["drive", "pool"])
    _ = modify_as(ann, 1, "DA-1/A", ["drive", "pool"])
    _ = change(ann, 2, "DELETE", "conditions/crossover")
    _ = change(ann, 2, "PATCH", "conditions/fence", `{"position":21}`)
    expect changes_in(change(ann, 2, "POST", "conditions/filling/adopt")).is_empty()

    retitled = change(ann, 2, "PATCH", "conditions/own-1", `{"title":"Gums","position":0}`)
    expect changes_in(retitled)[0] == "own-1 reworded 3 1"
  })
}

// ## Lodging

test "a modification is at the same site, belongs to whoever lodged it, and shows what it modifies" {
  with_approval(ann => {
    expect modify_as(add_assessor("bob"), 1, "DA-1/A", ["pool"]).status() == 404
    expect modify_as(manager(), 9, "DA-1/A", ["pool"]).status() == 404
    expect modify_as(manager(), 1, "DA-1/A", ["pool"]).int_at("author_id") == 1

    shown = manager().get("/applications/2")
    expect shown.text_at("site") == "The site of DA-1" and shown.text_at("reference") == "DA-1/A"
    expect shown.int_at("modifies") == 1 and shown.int_at("assessor_id") == 1
    expect manager().get("/applications").int_at("items.1.modifies") == 1
    expect not ann.get("/applications").contains("modifies")
    expect not ann.get("/applications/1").contains("modifies")
  })
}

test "an approval has one modification at a time, and is superseded when that's approved" {
  with_approval(ann => {
    expect_refusal(modify_as(ann, 1, "da-1", ["pool"]), "reference_taken")
    expect modify_as(ann, 1, "DA-1/A", ["spa"]).status() == 400

    replies = tasks.map_index(2, index => modify_as(ann, 1, "DA-1/{index}", ["pool", "drive"]))
    by_status = replies.sorted_by(reply => reply.status())
    expect by_status[0].status() == 201
    expect_refusal(by_status[1], "modification_open")

    id = by_status[0].int_at("application_id")
    expect approve(ann, id).status() == 201
    expect_refusal(modify_as(ann, 1, "DA-1/B", ["pool"]), "superseded")

    next = modify_as(ann, id, "DA-1/B", ["pool"])
    expect keys_of(next) == ["fence", "filling", "own-1"]
    expect changes_in(next) == [
      "crossover deleted 1 -",
      "fence renumbered 2 1",
      "filling renumbered 3 2",
      "own-1 renumbered 4 3",
    ]
  })
}

test "a modification's refusals come in order, and save nothing" {
  with_approval(ann => {
    _ = lodge_as(ann, "DA-2", [])
    _ = modify_as(ann, 1, "DA-1/A", ["pool"])
    _ = approve(ann, 3)
    _ = modify_as(manager(), 3, "DA-1/B", ["pool"])
    bob = add_assessor("bob")
    saved = test_db.rows("select * from application order by id")

    for (id, code) in [(2, "not_approved"), (1, "superseded"), (3, "modification_open")] {
      expect modify_as(bob, id, "DA-1", ["spa"]).status() == 404
      expect modify_as(ann, id, "DA-1", ["spa"]).text_at("code") == "unknown_feature"
      for reference in ["DA-1", "DA-3"] { expect_refusal(modify_as(ann, id, reference, []), code) }
    }

    expect test_db.rows("select * from application order by id") == saved
  })
}

test "a withdrawn modification can't be handed over, and its reference stays taken" {
  with_fence_and_bond(ann => {
    _ = add_assessor("bob")
    _ = approve(ann, 1)
    _ = modify_as(ann, 1, "DA-1/A", ["pool"])
    expect change(ann, 2, "POST", "withdrawal").status() == 200
    for id in [1, 2] {
      expect manager().put("/applications/{id}/assessor", `{"assessor_id":3}`).status() == 404
    }

    expect_refusal(lodge_as(ann, "DA-1/A", ["pool"]), "reference_taken")
    expect_refusal(modify_as(ann, 1, "da-1/a", ["pool"]), "reference_taken")
    again = modify_as(ann, 1, "DA-1/B", ["pool"])
    expect again.status() == 201 and keys_of(again) == ["fence", "bond"]
  })
}

test "a modification that's sent again under its idempotency key is lodged once" {
  with_approval(ann => {
    retrying = ann.with_header("idempotency-key", "a key of Ann's")
    first = modify_as(retrying, 1, "DA-1/A", ["pool"])
    again = modify_as(retrying, 1, "DA-1/A", ["pool"])
    expect again.status() == 201 and again.body == first.body
  })
}

// ## Older data

const saved_conditions: Sql = """
  insert into feature values ('pool', 'A feature');
  insert into clause values
    ('fence', 1, 'Fence', 'Fence it.', 20, array['pool'], false, true),
    ('bond', 1, 'Bond', 'Pay.', 40, array['pool'], false, true);
  insert into application (reference, site, assessor_id, features) values ('DA-1', 'A site', 1, array['pool']);
  insert into condition values
    (1, 'fence', 'Fence', 'Use glass.', 20, 1, true, 'triggered', array['pool'], array[]::text[]),
    (1, 'bond', 'Bond', 'Pay.', 40, 1, false, 'removed', array['pool'], array['pool'])
  """

const saved_approval: Sql = """
  update application set status = 'approved', revision = 1;
  insert into revision (application_id, revision, action, author_id, draft)
  values (1, 1, 'approve', 1, '
    \{"status":"approved","features":["pool"],"moves":[],"decisions_needed":[],"broken_references":[],
      "conditions":[\{"number":1,"key":"fence","title":"Fence","text":"Use glass.",
        "wording":"Use glass.","position":20,"clause_version":1,"is_edited":true,"causes":["pool"]}],
      "left_out":[\{"key":"bond","title":"Bond","wording":"Pay.","reason":"removed"}]}')
  """

test "an approval from before there were modifications can be modified" {
  with_rows_before(:add_modifications, [saved_conditions, saved_approval], () => {
    issued = manager().get("/applications/1/approval")
    expect keys_of(issued) == ["fence"] and not issued.contains("changes")
    expect approvals_of(manager(), 1) == [("DA-1", true)]

    lodged = modify_as(manager(), 1, "DA-1/A", ["pool"])
    expect lodged.json_at("draft.conditions") == issued.json_at("draft.conditions")
    expect lodged.json_at("draft.left_out") == issued.json_at("draft.left_out")
    expect changes_in(approve(manager(), 2)).is_empty()
    expect approvals_of(manager(), 1) == [("DA-1", false), ("DA-1/A", true)]
    expect manager().get("/applications/1/approval").body == issued.body
  })
}

// ## Races

// This is what must hold of the development, in whichever order the requests were served.
fn expect_one_line_of_approvals() {
  approvals = approvals_of(manager(), 1)
  expect approvals.count(((_, is_in_force)) => is_in_force) == 1
  expect approvals.last()?.1 == true
  expect manager().get("/applications?status=approved").int_at("items.size") == approvals.size
  expect manager().get("/applications?status=open").int_at("items.size") <= 1
}

test "of several people who modify an approval at once, one does" {
  with_approval(ann => {
    lodgers = [ann, manager(), add_manager("max"), ann]
    is_same_reference = each(false, true)
    replies = tasks.map_index(lodgers.size, index => {
      modify_as(lodgers[index], 1, if is_same_reference { "DA-1/A" } else { "DA-1/{index}" }, [
        "pool",
      ])
    })

    refused = replies.filter(reply => reply.status() != 201)
    expect refused.size == 3
    for reply in refused { expect_refusal(reply, "modification_open") }
    expect_one_line_of_approvals()
  })
}

test "closing a modification while others are being lodged leaves one approval in force" {
  with_approval(ann => {
    _ = modify_as(ann, 1, "DA-1/A", ["pool"])
    (closing, status, in_force) = each(("approval", 201, 2), ("withdrawal", 200, 1))
    _ = tasks.map_index(3, index => {
      if index == 0 {
        expect ann.post("/applications/2/{closing}?revision=1", "").status() == status
        return
      }

      // The others keep trying to modify the first approval, and the modification.
      for turn in 0..8 {
        expect modify_as(manager(), index, "DA-{index}/{turn}", ["drive"]).status() is 201 | 409
      }
    })

    expect_one_line_of_approvals()
    expect manager().get("/applications?status=open").int_at("items.0.modifies") == in_force
  })
}
