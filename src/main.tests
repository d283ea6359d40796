// Compares the whole server with the plain model in model.tests.
import json
import keys
import server/scenarios { Reply, TestClient }
import ./model { Action, ClauseChange, File, Proposal, ReportLine, Shelf, Step }
import ./replies { named_in }
import ./requests { add_assessor, keep, lodge_as, manager, modify_as, put_clause }
import ./scenes { with_library }

with scenarios
with Keys, keys.KeyChecks = scenes.test_keys()

fn send(assessor: TestClient, id: Int, revision: Int, action: Action) -> Reply {
  (path, query) = ("/applications/{id}/conditions", "?revision={revision}")
  match action {
    :amend(proposal) => {
      body = json.object().put("features", proposal.names())
      assessor.post("/applications/{id}/amendments{query}", body.finish())
    }
    :add(sentence, place) => {
      var body = json.object().put("title", "Own").put("wording", sentence.wording())
      if place is some(chosen) { body = body.put("position", chosen.position) }
      assessor.post("{path}{query}", body.finish())
    }
    :reword(name, sentence) => {
      body = json.object().put("wording", sentence.wording())
      assessor.patch("{path}/{name.key}{query}", body.finish())
    }
    :retitle(name, heading) => {
      body = json.object().put("title", heading.text)
      assessor.patch("{path}/{name.key}{query}", body.finish())
    }
    :move(name, place) => {
      body = json.object().put("position", place.position)
      assessor.patch("{path}/{name.key}{query}", body.finish())
    }
    :remove(name) => assessor.delete("{path}/{name.key}{query}")
    :keep(name, false) => assessor.post("{path}/{name.key}/keep{query}", "")
    :keep(name, true) => assessor.post("{path}/{name.key}/keep{query}&even_if_withdrawn=true", "")
    :adopt(name) => assessor.post("{path}/{name.key}/adopt{query}", "")
    :refresh => assessor.post("/applications/{id}/refresh{query}", "")
  }
}

fn expect_answer(reply: Reply, success: Int, refusal: Text?) {
  expect reply.status() == match refusal {
    none => success
    some("not_found") => 404
    some("reserved_key" | "unknown_clause" | "unknown_condition") => 400
    some(_) => 409
  }

  // A 404 has no code.
  if refusal is some(code) and code != "not_found" { expect reply.text_at("code") == code }
}

fn expect_draft(reply: Reply, file: File) {
  expect reply.int_at("revision") == file.revision
  expect reply.json_at("draft") == json.encode(file.draft())
}

type Approval { id: Int, file: File, body: Text }

// Ann's latest application is the one that changes. Bo's shares its clauses, and is only lodged.
type Shire {
  shelf: Shelf,
  ann: TestClient,
  id: Int = 1,
  anns: File,
  bos: File,
  approvals: List<Approval> = [],
}

fn Shire.act(edit self, action: Action) {
  reply = send(@ann, @id, @anns.revision, action)
  expect_answer(reply, if action is :add(_, _) { 201 } else { 200 }, @anns.perform(action, @shelf))
  if action is :refresh and reply.status() == 200 { expect_same_as_report(reply, @id) }
}

// This compares two of the server's own replies, and leaves the model out.
fn expect_same_as_report(refresh: Reply, id: Int) {
  report = json.decode<List<ReportLine>>(manager().get("/outdated-clauses").json_at("items"))
  expect json.decode<List<Text>>(refresh.json_at("draft.still_outdated")).sorted()
    == report.filter(line => line.application_id == id).map(line => line.clause)
}

fn Shire.publish(edit self, key: Str, change: ClauseChange) {
  sent = @shelf.changed(key, change)
  said: Bool? = if change is :set_withdrawn(is_withdrawn) { is_withdrawn } else { none }
  reply = put_clause(key, sent.position, sent.sentence.wording(), sent.triggers, said, sent.title)
  refusal = @shelf.publish(key, sent)
  expect_answer(reply, 200, refusal)
  if refusal is none { expect reply.int_at("version") == @shelf.latest[key].number }
}

fn Shire.approve(edit self) {
  reply = @ann.post("/applications/{@id}/approval?revision={@anns.revision}", "")
  refusal = @anns.approval_refusal(@shelf)
  expect_answer(reply, 201, refusal)
  if refusal == "clause_missing" { expect named_in(reply) == @anns.lacking(@shelf) }
  if refusal == "clause_withdrawn" { expect named_in(reply) == @anns.unkept(@shelf) }
  if refusal is not none { return }

  @anns.close(:approved)
  expect_draft(reply, @anns)
  @approvals.push(Approval { id: @id, file: @anns, body: reply.body })
}

fn Shire.withdraw(edit self) {
  expect @ann.post("/applications/{@id}/withdrawal?revision={@anns.revision}", "").status() == 200
  @anns.close(:withdrawn)
}

// A first application that can't be approved yet is left open, so that the history can go on.
fn Shire.modify(edit self, proposal: Proposal) {
  refusal = @anns.approval_refusal(@shelf)
  if refusal is none {
    @approve()
  } else if refusal != "closed" and not @approvals.is_empty() {
    @withdraw()
  }

  id = max(@id, 2) + 1
  in_force = @approvals.last()
    else return expect_answer(modify_as(@ann, 1, "DA-{id}", proposal.names()), 201, "not_approved")

  expect modify_as(@ann, in_force.id, "DA-{id}", proposal.names()).int_at("application_id") == id
  @anns = in_force.file.modified(proposal, @shelf)
  @id = id
}

// Each approval is still as it was issued, and the latest is the one in force.
fn Shire.expect_approvals(self) {
  listed = @ann.get("/applications/{@id}/approvals")
  expect listed.int_at("items.size") == @approvals.size
  for index, approval in @approvals {
    expect listed.int_at("items.{index}.application_id") == approval.id
    expect listed.json_at("items.{index}.is_in_force") == "{index == @approvals.size - 1}"
    expect @ann.get("/applications/{approval.id}/approval").body == approval.body
  }
}

fn Shire.perform(edit self, step: Step) {
  match step {
    :act(action) => @act(action)
    :amend(proposal) => @act(:amend(proposal))
    :publish(name, change) => @publish(name.key, change)
    :take_up(name, change) => {
      @publish(name.key, change)
      @act(:refresh)
    }
    :modify(proposal) => @modify(proposal)
  }

  // An approval that should be refused is tried at every step, since it changes nothing.
  if @anns.approval_refusal(@shelf) is not none { @approve() }

  expect_draft(@ann.get("/applications/{@id}/draft"), @anns)
  report = (@anns.outdated(@id, 2, @shelf) + @bos.outdated(2, 3, @shelf)).sorted_by(
    line => line.application_id
  )
  expect manager().get("/outdated-clauses").json_at("items") == json.encode(report)
}

type Steps = List<Step> where it.size <= 32

test "the server agrees with a plain model" (first: Proposal, steps: Steps, last: Step) {
  set_time_limit(5m)
  with_library(() => {
    (ann, bo, shelf) = (add_assessor("ann"), add_assessor("bo"), Shelf {})
    everything = Proposal { has_driveway: true, has_pool: true, has_spa: true }
    var shire = Shire { anns: File(first, shelf), bos: File(everything, shelf), ann, shelf }
    expect_draft(lodge_as(shire.ann, "DA-1", first.names()), shire.anns)
    expect_draft(lodge_as(bo, "DA-2", everything.names()), shire.bos)

    for step in steps { shire.perform(step) }

    if shire.anns.approval_refusal(shire.shelf) is none {
      shire.approve()
    } else {
      shire.withdraw()
    }

    shire.perform(last)
    shire.expect_approvals()

    // This reads Bo's conditions from their rows, which the steps should have left alone.
    keep = Action.keep(:fence, even_if_withdrawn: true)
    _ = shire.bos.perform(keep, shire.shelf)
    expect_draft(send(bo, 2, 1, keep), shire.bos)
  })
}
