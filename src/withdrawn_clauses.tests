// What becomes of an open application when a manager withdraws one of its clauses.
import keys
import sql
import tasks
import server/db
import server/scenarios { Reply, TestClient }
import server/test_db
import ./replies { expect_refusal, keys_of, summary_of }
import ./requests {
  add_assessor, add_features, amend, approve, change, keep, lodge_as, manager, modify_as,
  publish_clause, refresh, revision_of,
}
import ./scenes { with_approval, with_fence_and_bond, with_rows_before, with_server, withdraw_bond }

with scenarios
with Keys, keys.KeyChecks = scenes.test_keys()

fn expect_issued(reply: Reply, conditions: [Text]) {
  expect reply.status() == 201 and keys_of(reply) == conditions
}

// ## The approval

test "a withdrawn clause stops the approval until an amendment retires it" {
  with_fence_and_bond(ann => {
    withdraw_bond()
    expect_refusal(approve(ann, 1), "clause_withdrawn", ["bond"])
    expect ann.get("/applications/1").text_at("status") == "open" and revision_of(1) == 1

    expect amend(ann, 1, ["pool"]).text_at("draft.left_out.0.reason") == "retired"
    expect_issued(approve(ann, 1), ["fence"])
  })
}

test "a withdrawn clause that's kept has no cause, and outlasts an amendment" {
  with_fence_and_bond(ann => {
    withdraw_bond()
    kept = keep(ann, 1, "bond", even_if_withdrawn: "true")
    expect keys_of(kept) == ["fence", "bond"] and kept.json_at("draft.conditions.1.causes") == "[]"
    expect kept.json_at("draft.decisions_needed") == "[]"

    expect keys_of(amend(ann, 1, ["pool"])) == ["fence", "bond"]
    expect_issued(approve(ann, 1), ["fence", "bond"])
  })
}

test "a withdrawn clause that was reworded stops the approval, and its words stay" {
  with_fence_and_bond(ann => {
    _ = change(ann, 1, "PATCH", "conditions/bond", `{"wording":"Pay $500."}`)
    withdraw_bond()
    expect_refusal(approve(ann, 1), "clause_withdrawn", ["bond"])

    expect amend(ann, 1, ["pool"]).text_at("draft.decisions_needed.0.reason") == "lost_cause"
    expect_refusal(approve(ann, 1), "decision_needed")

    _ = keep(ann, 1, "bond", even_if_withdrawn: "true")
    issued = approve(ann, 1)
    expect_issued(issued, ["fence", "bond"])
    expect issued.text_at("draft.conditions.1.text") == "Pay $500."
  })
}

test "adopting and keeping a clause before it's withdrawn doesn't let it into the approval" {
  with_fence_and_bond(ann => {
    publish_clause("plans", 5, "Follow the plans.", [])
    _ = change(ann, 1, "POST", "conditions/plans/adopt")
    _ = keep(ann, 1, "plans")
    publish_clause("plans", 5, "Follow the plans.", [], is_withdrawn: true)
    withdraw_bond()
    expect_refusal(approve(ann, 1), "clause_withdrawn", ["bond", "plans"])

    expect keys_of(amend(ann, 1, ["pool"])) == ["plans", "fence"]
    expect_refusal(approve(ann, 1), "clause_withdrawn", ["plans"])

    _ = change(ann, 1, "DELETE", "conditions/plans")
    expect_issued(approve(ann, 1), ["fence"])
  })
}

test "a clause that's withdrawn a second time has to be kept again" {
  with_fence_and_bond(ann => {
    withdraw_bond()
    _ = keep(ann, 1, "bond", even_if_withdrawn: "true")
    publish_clause("bond", 20, "Pay.", ["pool"], is_withdrawn: false)
    withdraw_bond()
    expect_refusal(approve(ann, 1), "clause_withdrawn", ["bond"])

    _ = keep(ann, 1, "bond", even_if_withdrawn: "true")
    expect_issued(approve(ann, 1), ["fence", "bond"])
  })
}

test "a keep of a withdrawn clause outlasts a handover" {
  with_approval(ann => {
    bob = add_assessor("bob")
    _ = modify_as(ann, 1, "DA-1/A", ["pool"])
    publish_clause("filling", 30, "Meet condition [[fence]].", ["pool"], is_withdrawn: true)
    _ = keep(ann, 2, "filling", even_if_withdrawn: "true")
    _ = manager().put("/applications/2/assessor", `{"assessor_id":3}`)
    expect approve(bob, 2).status() == 201
  })
}

test "a missing clause is refused before a withdrawn one, and an outdated one isn't refused" {
  with_fence_and_bond(ann => {
    withdraw_bond()
    publish_clause("filter", 30, "Fit a filter.", ["pool"])
    expect_refusal(approve(ann, 1), "clause_missing", ["filter"])

    publish_clause("fence", 10, "Fence it well.", ["pool"])
    _ = amend(ann, 1, ["pool"])
    issued = approve(ann, 1)
    expect_issued(issued, ["fence", "filter"])
    expect issued.int_at("draft.conditions.0.clause_version") == 1
  })
}

test "a clause that cites a withdrawn one stops a new application until it's republished" {
  with_fence_and_bond(ann => {
    publish_clause("filling", 30, "Meet condition [[bond]].", ["pool"])
    withdraw_bond()
    expect summary_of(lodge_as(ann, "DA-2", ["pool"])) == [
      "1 fence v1 Fence the water. [pool]",
      "2 filling v1 Meet condition [missing: bond]. [pool]",
    ]
    expect_refusal(approve(ann, 2), "broken_reference")

    expect keep(ann, 2, "bond").status() == 404
    expect keep(ann, 2, "bond", even_if_withdrawn: "true").status() == 404
    expect_refusal(change(ann, 2, "POST", "conditions/bond/adopt"), "clause_withdrawn")

    publish_clause("filling", 30, "Fill it.", ["pool"])
    _ = refresh(ann, 2)
    issued = approve(ann, 2)
    expect_issued(issued, ["fence", "filling"])
    expect summary_of(issued)[1] == "2 filling v2 Fill it. [pool]"
  })
}

test "a refusal can name a whole library of the longest keys" {
  with_server(() => {
    add_features(["pool"])
    ann = add_assessor("ann")
    _ = lodge_as(ann, "DA-1", ["pool"])
    longest = List.filled_by(1000, index => "c{index.zero_pad(39)}")
    with db.Pool = db.new_pool(), db.Db = test_db.of_scene() {
      _ = db.execute("""
        insert into clause select unnest({longest}::text[]), 1, 'A', 'B', 1, array['pool'], false
        """)
      expect_refusal(approve(ann, 1), "clause_missing", longest)

      _ = amend(ann, 1, ["pool"])
      _ = db.execute("update clause set is_withdrawn = true")
      expect_refusal(approve(ann, 1), "clause_withdrawn", longest)
    }
  })
}

// ## Asking to keep one

test "a withdrawn clause isn't kept to mend a reference unless the request says so" {
  with_fence_and_bond(ann => {
    _ = change(ann, 1, "POST", "conditions", `{"title":"Bond","wording":"See condition [[bond]]."}`)
    _ = change(ann, 1, "DELETE", "conditions/bond")
    withdraw_bond()
    expect_refusal(keep(ann, 1, "bond"), "clause_withdrawn", ["bond"])
    expect revision_of(1) == 3

    path = "/applications/1/conditions/bond/keep"
    expect add_assessor("bob").post("{path}?revision=3", "").status() == 404
    expect_refusal(ann.post("{path}?revision=2", ""), "stale_revision")

    expect summary_of(keep(ann, 1, "bond", even_if_withdrawn: "true"))[1] == "2 bond v1 Pay. []"
    issued = approve(ann, 1)
    expect issued.status() == 201
    expect issued.text_at("draft.conditions.2.text") == "See condition 2."
  })
}

test "a withdrawn clause isn't kept to decide a flag unless the request for that clause says so" {
  with_fence_and_bond(ann => {
    _ = change(ann, 1, "PATCH", "conditions/bond", `{"wording":"Pay $500."}`)
    withdraw_bond()
    expect summary_of(refresh(ann, 1))[1] == "2 bond v1 Pay $500. [pool]"
    flagged: List<Text> = [
      "1 fence v1 Fence the water. [pool]",
      "2 bond v1 Pay $500. [] lost_cause",
    ]
    expect summary_of(amend(ann, 1, ["pool"])) == flagged

    expect_refusal(keep(ann, 1, "bond"), "clause_withdrawn", ["bond"])
    expect_refusal(keep(ann, 1, "bond", even_if_withdrawn: "false"), "clause_withdrawn", ["bond"])
    expect keep(ann, 1, "bond", even_if_withdrawn: "maybe").status() == 400

    expect summary_of(keep(ann, 1, "fence", even_if_withdrawn: "true")) == flagged
    _ = keep(ann, 1, "bond", even_if_withdrawn: "true")
    expect_issued(approve(ann, 1), ["fence", "bond"])
  })
}

test "adopting, keeping and approving a withdrawn clause each have their own message" {
  with_fence_and_bond(ann => {
    withdraw_bond()
    replies = [
      change(ann, 1, "POST", "conditions/bond/adopt"),
      keep(ann, 1, "bond"),
      approve(ann, 1),
    ]
    for reply in replies {
      expect reply.status() == 409 and reply.text_at("code") == "clause_withdrawn"
    }

    expect replies.map(reply => reply.text_at("error")) == [
      "That clause has been withdrawn.",
      "Add even_if_withdrawn=true to the query to keep this clause, which has been withdrawn: bond",
      "Remove each withdrawn clause in the draft, or keep it with even_if_withdrawn=true: bond",
    ]
    expect revision_of(1) == 1
  })
}

test "a withdrawn clause's refusals say how to keep it, and don't use up an idempotency key" {
  with_fence_and_bond(ann => {
    withdraw_bond()
    retrying = ann.with_header("idempotency-key", "k")
    for refused in [approve(ann, 1), keep(retrying, 1, "bond")] {
      expect_refusal(refused, "clause_withdrawn", ["bond"])
      expect refused.text_at("error").contains("even_if_withdrawn=true")
    }

    expect keep(retrying, 1, "bond", even_if_withdrawn: "true").status() == 200
  })
}

test "even_if_withdrawn is true or false, and nothing else" {
  with_fence_and_bond(ann => {
    withdraw_bond()
    for key in ["bond", "fence"] {
      for said in ["", "1", "0", "on", "yes", "TRUE", "true%20", "false&even_if_withdrawn=true"] {
        refused = keep(ann, 1, key, even_if_withdrawn: said)
        expect refused.status() == 400 and refused.text_at("field") == "even_if_withdrawn"
      }
    }

    expect revision_of(1) == 1
  })
}

test "a keep is refused as not found, stale or closed, whatever even_if_withdrawn says" {
  with_fence_and_bond(ann => {
    said = each("true", "false", "maybe")
    _ = lodge_as(ann, "DA-2", [])
    withdraw_bond()
    expect keep(add_assessor("bob"), 1, "bond", even_if_withdrawn: said).status() == 404
    expect keep(ann, 2, "bond", even_if_withdrawn: said).status() == 404

    stale = ann.post("/applications/1/conditions/bond/keep?revision=2&even_if_withdrawn={said}", "")
    expect_refusal(stale, "stale_revision")

    _ = change(ann, 1, "POST", "withdrawal")
    expect_refusal(keep(ann, 1, "bond", even_if_withdrawn: said), "closed")
  })
}

// ## Races

test "a keep that races its clause's withdrawal only counts if it saw the withdrawal" {
  with_fence_and_bond(ann => {
    keeper = each(0, 1)
    _ = tasks.map_index(2, index => {
      if index == keeper {
        expect keep(ann, 1, "bond", even_if_withdrawn: "true").status() == 200
      } else {
        withdraw_bond()
      }
    })

    saw_withdrawal = ann.get("/applications/1/draft").json_at("draft.conditions.1.causes") == "[]"
    expect approve(ann, 1).status() == if saw_withdrawal { 201 } else { 409 }
  })
}

test "a keep without even_if_withdrawn that races its clause's withdrawal never counts" {
  with_fence_and_bond(ann => {
    keeper = each(0, 1)
    _ = tasks.map_index(2, index => {
      if index != keeper { return withdraw_bond() }
      reply = keep(ann, 1, "bond")
      if reply.status() != 200 { expect_refusal(reply, "clause_withdrawn", ["bond"]) }
    })

    expect_refusal(approve(ann, 1), "clause_withdrawn", ["bond"])
  })
}

// ## Older data

const kept_long_ago: Sql = """
  insert into clause values
    ('bond', 1, 'Bond', 'Pay.', 20, array['pool'], false, false),
    ('bond', 2, 'Bond', 'Pay.', 20, array['pool'], true, true);
  insert into application (reference, site, assessor_id, revision) values ('DA-1', 'A site', 1, 1);
  insert into condition
  values (1, 'bond', 'Bond', 'Pay.', 20, 1, false, 'kept', array[]::text[], array[]::text[]);
  insert into revision (application_id, revision, action, author_id, draft)
  values (1, 1, 'keep bond', 1, jsonb_build_object('status', 'open'))
  """

test "a keep that was saved without its clause's version doesn't count" {
  with_rows_before(:add_kept_at_version, [kept_long_ago], () => {
    expect_refusal(approve(manager(), 1), "clause_withdrawn", ["bond"])
    _ = keep(manager(), 1, "bond", even_if_withdrawn: "true")
    expect_issued(approve(manager(), 1), ["bond"])
  })
}

test "a keep that was saved before it had to say even_if_withdrawn still counts" {
  with_rows_before(
    :reference_has_one_spelling,
    [kept_long_ago, "update condition set kept_at_version = 2"],
    () => { expect_issued(approve(manager(), 1), ["bond"]) },
  )
}

// ## Any history of one clause

type Event =
  | publish(is_withdrawn: Bool, is_reworded: Bool)
  | amend(has_pool: Bool)
  | reword
  | remove
  | keep(even_if_withdrawn: Bool?)
  | adopt

type Events = List<Event> where it.size <= 16

// This goes only by the order of the requests, and knows nothing of standings, causes or versions.
test "a withdrawn clause is approved only if that's asked for afterwards" (events: Events) {
  set_time_limit(5m)
  with_fence_and_bond(ann => {
    var published = (false, false), is_kept_since = false, has_own_words = false
    for event in events {
      match event {
        :publish(is_withdrawn, is_reworded) => {
          wording = if is_reworded { "Pay more." } else { "Pay." }
          publish_clause("bond", 20, wording, ["pool"], is_withdrawn)
          if published != (is_withdrawn, is_reworded) { is_kept_since = false }
          published = (is_withdrawn, is_reworded)
        }
        :amend(has_pool) => _ = amend(ann, 1, if has_pool { ["pool"] } else { [] })
        :reword => {
          reply = change(ann, 1, "PATCH", "conditions/bond", `{"wording":"Pay $500."}`)
          if reply.status() == 200 { has_own_words = true }
        }
        :remove => {
          _ = change(ann, 1, "DELETE", "conditions/bond")
          has_own_words = false
        }
        :keep(said) => {
          before = revision_of(1)
          reply = keep(ann, 1, "bond", even_if_withdrawn: said.map(flag => "{flag}"))

          if published.0 and said != true {
            expect_refusal(reply, "clause_withdrawn", ["bond"])
            expect revision_of(1) == before
          } else {
            expect reply.status() == 200
            is_kept_since = true
          }
        }
        :adopt => {
          if change(ann, 1, "POST", "conditions/bond/adopt").status() == 200 {
            has_own_words = false
          }
        }
      }

      draft = ann.get("/applications/1/draft")
      if has_own_words {
        expect draft.json_at("draft.conditions").contains("Pay $500.")
      }

      if published.0 and keys_of(draft).has("bond") and not is_kept_since {
        expect approve(ann, 1).status() == 409
      }
    }

    if published.0 and is_kept_since { expect approve(ann, 1).status() == 201 }
  })
}
