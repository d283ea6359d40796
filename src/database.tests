// Sends the database writes that no route should make, to see that its own rules refuse them.
import json
import keys
import sql { Statement }
import server/db
import server/scenarios { TestClient }
import server/test_db
import ./requests { add_assessor, amend_at, approve, change, lodge_as, modify_as }
import ./scenes { with_approval, with_library }

with scenarios
with Keys, keys.KeyChecks = scenes.test_keys()

// Runs the statements in one transaction. Returns "saved", or the reason that they weren't.
fn outcome(statements: [Statement]) -> Text {
  with db.Pool = db.new_pool(), db.Db = test_db.of_scene() {
    db.transaction(tx => {
      for statement in statements { tx.execute(statement) }
    }) catch e {
      return "{e}"
    }
  }

  "saved"
}

fn refusal_by(rule: Str) -> Text { "it broke the rule {rule}" }

fn mark_approved() -> Statement { "update application set status = 'approved'" }

fn add_row(key: Str, wording: Str = "Keep them.") -> Statement {
  """
    insert into condition
    values (1, {key}, 'Trees', {wording}, 5, null, true, 'kept', array[]::text[], array[]::text[])
    """
}

test "the admin can't be given a second token" {
  with_library(() => {
    _ = add_assessor("ann")
    expect outcome(["update account set token_hash = 'a' where id = 1"]) == "a value is invalid"
    expect outcome(["update account set token_hash = 'a' where id = 2"]) == "saved"
  })
}

test "an approval can't refer to a condition that's removed, retired or was never there" {
  with_library(() => {
    ann = add_assessor("ann")
    _ = lodge_as(ann, "DA-1", ["driveway", "pool"])
    _ = lodge_as(ann, "DA-2", [])
    _ = ann.post("/applications/2/conditions?revision=1", `{"title":"A","wording":"B"}`)
    _ = ann.post("/applications/2/conditions?revision=2", `{"title":"A","wording":"B"}`)
    _ = amend_at(ann, 1, ["pool"], revision: 1)
    _ = ann.delete("/applications/1/conditions/filling?revision=2")

    // Only the other application has an own-2. No route accepts that, but older rows may have it.
    key = each("filling", "crossover", "fense", "own-2")
    wording = "See [[fence]] and [[{key}]]."
    if key == "own-2" {
      expect outcome([add_row("own-1", wording)]) == "saved"
    } else {
      body = json.object().put("title", "Gate").put("wording", wording)
      expect change(ann, 1, "POST", "conditions", body.finish()).status() == 201
    }

    expect outcome([mark_approved()]) == refusal_by("approval_cites_its_own_conditions")

    // A fixed number isn't a reference, and nor do those in a removed condition count.
    _ = change(ann, 1, "DELETE", "conditions/own-1")
    sound = `{"title":"Gate","wording":"See [2], [[=4]] and [all of [[fence]]]."}`
    expect change(ann, 1, "POST", "conditions", sound).status() == 201
    expect approve(ann, 1).status() == 201
  })
}

test "the database itself refuses a broken approval, and any change to an issued one" {
  with_library(() => {
    ann = add_assessor("ann")
    for reference in ["DA-1", "DA-2"] { _ = lodge_as(ann, reference, ["pool"]) }
    _ = ann.delete("/applications/1/conditions/fence?revision=1")

    with db.Pool = db.new_pool(), db.Db = test_db.of_scene() {
      expect db.execute("update application set status = 'approved' where id = 1") fails
      expect db.execute("update application set status = 'approved' where id = 2") == 1
      expect db.execute("update application set status = 'open' where id = 2") fails
      expect db.execute("update revision set draft = '[]' where application_id = 2") fails
      expect db.execute("delete from revision where application_id = 2") fails
    }
  })
}

test "an approval is checked against the conditions that are saved after it" {
  with_library(() => {
    _ = lodge_as(add_assessor("ann"), "DA-1", ["pool"])
    expect outcome([
      mark_approved(),
      "update condition set standing = 'retired' where key = 'fence'",
    ]) == refusal_by("approval_cites_its_own_conditions")
  })
}

test "an approval can't skip a decision" {
  with_library(() => {
    ann = add_assessor("ann")
    _ = lodge_as(ann, "DA-1", ["spa"])
    if each(true, false) {
      _ = ann.patch("/applications/1/conditions/fence?revision=1", `{"wording":"Use glass."}`)
      _ = amend_at(ann, 1, [], revision: 2)
    } else {
      _ = ann.delete("/applications/1/conditions/fence?revision=1")
      _ = amend_at(ann, 1, ["pool"], revision: 2)
      _ = ann.delete("/applications/1/conditions/filling?revision=3")
    }

    expect outcome([mark_approved()]) == refusal_by("approval_waits_for_decisions")
  })
}

test "a closed application's conditions can't change" {
  with_library(() => {
    ann = add_assessor("ann")
    _ = lodge_as(ann, "DA-1", ["spa"])
    _ = lodge_as(ann, "DA-2", [])
    expect outcome([add_row("own-1"), "update condition set position = 1"]) == "saved"

    closing = ann.post("/applications/1/{each("approval", "withdrawal")}?revision=1", "")
    expect closing.text_at("draft.status") != "open"
    expect outcome([add_row("own-2")]) == refusal_by("condition_is_added_while_open")
    expect outcome(["update condition set position = 2"])
      == refusal_by("condition_is_changed_while_open")
    expect outcome(["update condition set application_id = 2"])
      == refusal_by("condition_is_changed_while_open")
    expect outcome(["delete from condition"]) == refusal_by("condition_is_kept")
  })
}

fn add_draft(revision: Int, status: Str) -> Statement {
  """
    insert into revision (application_id, revision, action, author_id, draft)
    values (1, {revision}, 'approve', 2, jsonb_build_object('status', {status}::text))
    """
}

test "a draft can't pass for an approval, or follow one" {
  with_library(() => {
    ann = add_assessor("ann")
    _ = lodge_as(ann, "DA-1", ["spa"])
    expect outcome(["update application set revision = 2", add_draft(2, "approved")])
      == refusal_by("revision_matches_application")

    _ = ann.post("/applications/1/approval?revision=1", "")
    expect outcome([add_draft(3, "approved")]) == refusal_by("revision_matches_application")
  })
}

// The assessor has reworded the fence, and added own-1, and the filling has the standard words.
fn with_edits(scene: fn(TestClient)) {
  with_library(() => {
    ann = add_assessor("ann")
    _ = lodge_as(ann, "DA-1", ["pool"])
    _ = ann.post(
      "/applications/1/conditions?revision=1",
      `{"title":"Trees","wording":"Keep them."}`,
    )
    reply = ann.patch("/applications/1/conditions/fence?revision=2", `{"wording":"Use glass."}`)
    expect reply.status() == 200
    scene(ann)
  })
}

test "an assessor's words can't be overwritten, even just after they've revised them" {
  with_edits(_ => {
    overwrites: List<Statement> = [
      "update condition set wording = 'Fence the water.' where key = 'fence'",
      "update condition set title = 'Other' where key = 'fence'",
      "update condition set is_edited = false where key = 'fence'",
      "update condition set wording = 'Fell them.' where key = 'own-1'",
    ]

    for overwrite in overwrites {
      expect outcome([overwrite]) == refusal_by("assessors_wording_is_kept")
    }

    expect outcome(["update condition set key = 'own-2' where key = 'own-1'"])
      == refusal_by("condition_is_changed_while_open")
    expect outcome(["delete from condition where key = 'own-1'", add_row("own-1")])
      == refusal_by("condition_is_kept")
  })
}

// What a route would save if it gave the fence new words in a revision of its own.
fn reword_fence(action: Str, author_id: Int) -> Text {
  outcome([
    "update application set revision = 4",
    "update condition set wording = 'Use steel.' where key = 'fence'",
    """
      insert into revision (application_id, revision, action, author_id, draft)
      select 1, 4, {action}, {author_id}, replace(draft::text, 'glass', 'steel')::jsonb
      from revision where revision = 3
      """,
  ])
}

test "an assessor's words can't be overwritten by any revision but their own of that condition" {
  with_edits(_ => {
    expect reword_fence("refresh", 2) == refusal_by("assessors_wording_is_kept")
    for (action, author_id) in [("set features", 2), ("revise own-1", 2), ("revise fence", 1)] {
      expect reword_fence(action, author_id) == refusal_by("assessors_wording_is_kept")
    }

    expect reword_fence("revise fence", 2) == "saved"
  })
}

test "an assessor's words can't be saved as standard ones" {
  with_edits(_ => {
    expect outcome(["update condition set wording = 'Fill it.' where key = 'filling'"])
      == refusal_by("rewording_is_marked")
    expect outcome(["update condition set clause_version = null where key = 'filling'"])
      == "a value is invalid"
  })
}

test "only the assessor takes their condition out, or puts back one that they removed" {
  with_edits(ann => {
    _ = ann.delete("/applications/1/conditions/filling?revision=3")
    for key in ["fence", "own-1"] {
      expect outcome(["update condition set standing = 'retired' where key = {key}"])
        == refusal_by("assessors_condition_is_not_retired")
      expect outcome(["update condition set standing = 'removed' where key = {key}"])
        == refusal_by("only_assessor_removes_or_restores")
    }

    expect outcome(["update condition set standing = 'triggered' where key = 'filling'"])
      == refusal_by("only_assessor_removes_or_restores")
  })
}

fn add_modification(modifies: Int?, original_id: Int?) -> Statement {
  """
    insert into application (reference, site, assessor_id, modifies, original_id)
    values ('DA-1/Z', 'A site', 2, {modifies}, {original_id})
    """
}

test "only the approval in force can be given a modification, and one at a time" {
  with_approval(ann => {
    _ = lodge_as(ann, "DA-2", [])
    _ = modify_as(ann, 1, "DA-1/A", ["pool"])
    expect outcome([add_modification(1, 1)]) == "it already exists"
    for (id, original_id) in [(2, 2), (3, 1)] {
      expect outcome([add_modification(id, original_id)])
        == refusal_by("modification_follows_approval")
    }

    _ = approve(ann, 3)
    expect outcome([add_modification(1, 1)]) == "it already exists"

    // Nor can it be put in another development, or be in one without modifying anything.
    expect outcome([add_modification(3, 2)]) == refusal_by("modification_follows_approval")
    expect outcome([add_modification(none, 1)]) == "a value is invalid"
    expect outcome([add_modification(3, 1)]) == "saved"
  })
}

test "a modification's draft can't be saved without its changes" {
  with_approval(ann => {
    _ = modify_as(ann, 1, "DA-1/A", ["pool"])
    for (dropped, expected) in [
      ("changes", refusal_by("modification_shows_changes")),
      ("", "saved"),
    ] {
      expect expected == outcome([
        "update application set revision = 2 where id = 2",
        """
          insert into revision (application_id, revision, action, author_id, draft)
          select 2, 2, action, author_id, draft - {dropped}::text from revision where application_id = 2
          """,
      ])
    }
  })
}
