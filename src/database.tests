// Sends the database writes that no route should make, to see that its own rules refuse them.
import json
import keys
import sql { Statement }
import server/db
import server/scenarios
import server/test_db
import ./scenes { add_assessor, amend_as, lodge_as, with_library }

with scenarios
with Keys, keys.KeyChecks = scenes.test_keys()

// Runs the statements in one transaction. Returns "saved", or the reason that they weren't.
fn outcome(statements: [Statement]) -> Text {
  with db.Pool = db.new_pool(), db.Db = test_db.of_scene() {
    db.transaction(tx => {
      for statement in statements { tx.execute(statement) }
    }) catch e {
      return "{e}"
    }
  }

  "saved"
}

fn refusal_by(rule: Str) -> Text { "it broke the rule {rule}" }

fn approve() -> Statement { "update application set status = 'approved'" }

fn add_row(key: Str) -> Statement {
  """
    insert into condition
    values (1, {key}, 'Trees', 'Keep them.', 5, null, true, 'kept', array[]::text[], array[]::text[])
    """
}

test "an approval can't refer to a condition that's removed, retired or was never there" {
  with_library(() => {
    ann = add_assessor("ann")
    _ = lodge_as(ann, "DA-1", ["driveway", "pool"])
    _ = lodge_as(ann, "DA-2", [])
    _ = ann.post("/applications/2/conditions?revision=1", `{"title":"A","wording":"B"}`)
    _ = ann.post("/applications/2/conditions?revision=2", `{"title":"A","wording":"B"}`)
    _ = amend_as(ann, 1, ["pool"])
    _ = ann.delete("/applications/1/conditions/filling?revision=2")

    // Only the other application has an own-2.
    key = each("filling", "crossover", "fense", "own-2")
    body = json.object().put("title", "Gate").put("wording", "See [[fence]] and [[{key}]].")
    expect ann.post("/applications/1/conditions?revision=3", body.finish()).status() == 201
    expect outcome([approve()]) == refusal_by("approval_cites_its_own_conditions")

    // A fixed number isn't a reference, and nor do those in a removed condition count.
    _ = ann.delete("/applications/1/conditions/own-1?revision=4")
    sound = `{"title":"Gate","wording":"See [2], [[=4]] and [all of [[fence]]]."}`
    expect ann.post("/applications/1/conditions?revision=5", sound).status() == 201
    expect ann.post("/applications/1/approval?revision=6", "").status() == 201
  })
}

test "an approval is checked against the conditions that are saved after it" {
  with_library(() => {
    _ = lodge_as(add_assessor("ann"), "DA-1", ["pool"])
    expect outcome([approve(), "update condition set standing = 'retired' where key = 'fence'"])
      == refusal_by("approval_cites_its_own_conditions")
  })
}

test "an approval can't skip a decision" {
  with_library(() => {
    ann = add_assessor("ann")
    _ = lodge_as(ann, "DA-1", ["spa"])
    if each(true, false) {
      _ = ann.patch("/applications/1/conditions/fence?revision=1", `{"wording":"Use glass."}`)
      _ = amend_as(ann, 2, [])
    } else {
      _ = ann.delete("/applications/1/conditions/fence?revision=1")
      _ = amend_as(ann, 2, ["pool"])
      _ = ann.delete("/applications/1/conditions/filling?revision=3")
    }

    expect outcome([approve()]) == refusal_by("approval_waits_for_decisions")
  })
}

test "a closed application's conditions can't change" {
  with_library(() => {
    ann = add_assessor("ann")
    _ = lodge_as(ann, "DA-1", ["spa"])
    _ = lodge_as(ann, "DA-2", [])
    expect outcome([add_row("own-1"), "update condition set position = 1"]) == "saved"

    closing = ann.post("/applications/1/{each("approval", "withdrawal")}?revision=1", "")
    expect closing.text_at("draft.status") != "open"
    expect outcome([add_row("own-2")]) == refusal_by("condition_is_added_while_open")
    expect outcome(["update condition set position = 2"])
      == refusal_by("condition_is_changed_while_open")
    expect outcome(["update condition set application_id = 2"])
      == refusal_by("condition_is_changed_while_open")
    expect outcome(["delete from condition"]) == refusal_by("condition_is_kept")
  })
}

fn add_draft(revision: Int, status: Str) -> Statement {
  """
    insert into revision (application_id, revision, action, author_id, draft)
    values (1, {revision}, 'approve', 2, jsonb_build_object('status', {status}::text))
    """
}

test "a draft can't pass for an approval, or follow one" {
  with_library(() => {
    ann = add_assessor("ann")
    _ = lodge_as(ann, "DA-1", ["spa"])
    expect outcome(["update application set revision = 2", add_draft(2, "approved")])
      == refusal_by("revision_matches_application")

    _ = ann.post("/applications/1/approval?revision=1", "")
    expect outcome([add_draft(3, "approved")]) == refusal_by("revision_matches_application")
  })
}
