// Compares the whole server with the plain model in model.tests.
import json
import keys
import server/scenarios { Reply, TestClient }
import ./model { Action, ClauseChange, File, Proposal, Shelf, Step }
import ./scenes { add_assessor, amend_as, lodge_as, manager, named_in, with_library }

with scenarios
with Keys, keys.KeyChecks = scenes.test_keys()

fn send(assessor: TestClient, revision: Int, action: Action) -> Reply {
  (path, query) = ("/applications/1/conditions", "?revision={revision}")
  match action {
    :amend(proposal) => amend_as(assessor, revision, proposal.names())
    :add(sentence, place) => {
      var body = json.object().put("title", "Own").put("wording", sentence.wording())
      if place is some(chosen) { body = body.put("position", chosen.position) }
      assessor.post("{path}{query}", body.finish())
    }
    :reword(name, sentence) => {
      body = json.object().put("wording", sentence.wording())
      assessor.patch("{path}/{name.key}{query}", body.finish())
    }
    :retitle(name, heading) => {
      body = json.object().put("title", heading.text)
      assessor.patch("{path}/{name.key}{query}", body.finish())
    }
    :move(name, place) => {
      body = json.object().put("position", place.position)
      assessor.patch("{path}/{name.key}{query}", body.finish())
    }
    :remove(name) => assessor.delete("{path}/{name.key}{query}")
    :keep(name) => assessor.post("{path}/{name.key}/keep{query}", "")
    :adopt(name) => assessor.post("{path}/{name.key}/adopt{query}", "")
  }
}

fn expect_answer(reply: Reply, success: Int, refusal: Text?) {
  expect reply.status() == match refusal {
    none => success
    some("not_found") => 404
    some("reserved_key" | "unknown_clause") => 400
    some(_) => 409
  }

  // A 404 has no code.
  if refusal is some(code) and code != "not_found" { expect reply.text_at("code") == code }
}

fn expect_draft(reply: Reply, file: File) {
  expect reply.int_at("revision") == file.revision
  expect reply.json_at("draft") == json.encode(file.draft())
}

// Ann's application is the one that changes. Bo's shares its clauses, and is only lodged.
type Shire { shelf: Shelf, ann: TestClient, anns: File, bos: File }

fn Shire.act(edit self, action: Action) {
  reply = send(@ann, @anns.revision, action)
  expect_answer(reply, if action is :add(_, _) { 201 } else { 200 }, @anns.perform(action, @shelf))
}

fn Shire.publish(edit self, key: Str, change: ClauseChange) {
  sent = @shelf.changed(key, change)
  body = json.object()
    .put("title", sent.title)
    .put("wording", sent.sentence.wording())
    .put("position", sent.position)
    .put("triggers", sent.triggers)
    .put("is_withdrawn", sent.is_withdrawn)

  reply = manager().put("/clauses/{key}", body.finish())
  refusal = @shelf.publish(key, sent)
  expect_answer(reply, 200, refusal)
  if refusal is none { expect reply.int_at("version") == @shelf.latest[key].number }
}

fn Shire.approve(edit self) {
  reply = @ann.post("/applications/1/approval?revision={@anns.revision}", "")
  refusal = @anns.approval_refusal(@shelf)
  expect_answer(reply, 201, refusal)
  if refusal == "clause_missing" { expect named_in(reply) == @anns.lacking(@shelf) }
  if refusal == "clause_withdrawn" { expect named_in(reply) == @anns.unkept(@shelf) }
  if refusal is none { @anns.close(:approved) }
}

fn Shire.withdraw(edit self) {
  expect @ann.post("/applications/1/withdrawal?revision={@anns.revision}", "").status() == 200
  @anns.close(:withdrawn)
}

fn Shire.perform(edit self, step: Step) {
  match step {
    :act(action) => @act(action)
    :amend(proposal) => @act(:amend(proposal))
    :publish(name, change) => @publish(name.key, change)
  }

  // An approval that should be refused is tried at every step, since it changes nothing.
  if @anns.approval_refusal(@shelf) is not none { @approve() }

  expect_draft(@ann.get("/applications/1/draft"), @anns)
  report = @anns.outdated(1, 2, @shelf) + @bos.outdated(2, 3, @shelf)
  expect manager().get("/outdated-clauses").json_at("items") == json.encode(report)
}

type Steps = List<Step> where it.size <= 32

test "the server agrees with a plain model" (first: Proposal, steps: Steps, last: Step) {
  set_time_limit(5m)
  with_library(() => {
    (ann, bo, shelf) = (add_assessor("ann"), add_assessor("bo"), Shelf {})
    everything = Proposal { has_driveway: true, has_pool: true, has_spa: true }
    var shire = Shire { anns: File(first, shelf), bos: File(everything, shelf), ann, shelf }
    expect_draft(lodge_as(shire.ann, "DA-1", first.names()), shire.anns)
    expect_draft(lodge_as(bo, "DA-2", everything.names()), shire.bos)

    for step in steps { shire.perform(step) }

    if shire.anns.approval_refusal(shire.shelf) is none {
      shire.approve()
    } else {
      shire.withdraw()
    }

    shire.perform(last)

    // This reads Bo's conditions from their rows, which the steps should have left alone.
    _ = shire.bos.perform(:keep(:fence), shire.shelf)
    expect_draft(bo.post("/applications/2/conditions/fence/keep?revision=1", ""), shire.bos)
  })
}
