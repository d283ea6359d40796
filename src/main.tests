// Compares the whole server with a plain model, which is written from the rules in README.md and
// calls none of the server's code.
import json
import server/scenarios { Reply, TestClient }
import ./scenes { add_assessor, amend_as, keys_of, lodge_as, with_library }

with scenarios
with Keys, keys.KeyChecks = scenes.test_keys()

data Proposal { has_driveway: Bool, has_pool: Bool, has_spa: Bool }

fn Proposal.names(self) -> List<Text> {
  var names = List<Text>()
  if @has_driveway { names.push("driveway") }
  if @has_pool { names.push("pool") }
  if @has_spa { names.push("spa") }
  names
}

// The sample clauses, in the order of their positions.
type Sample = crossover | fence | filling

fn Sample.causes(self, proposal: Proposal) -> List<Text> {
  proposal.names().filter(name => match self {
    :crossover => name == "driveway"
    :fence => name != "driveway"
    :filling => name == "pool"
  })
}

type Action =
  | amend(Proposal)
  | reword(sample: Sample, to_cite: Sample)
  | remove(Sample)
  | keep(Sample)
  | adopt(Sample)

data Entry {
  exists: Bool = false,
  is_shown: Bool = false,
  is_confirmed: Bool = false,  // The assessor wants it although it has no cause.
  reworded_to_cite: Sample? = none,
  removed_despite: List<Text>? = none,
}

data Model { proposal: Proposal, entries: List<Entry> = [Entry {}, Entry {}, Entry {}] }

fn Model.entry(self, sample: Sample) -> edit Entry { @entries[Int(sample)] }

fn Model.amend(edit self, proposal: Proposal) {
  @proposal = proposal
  for sample in Sample.all {
    causes = sample.causes(proposal)
    edit entry = @entry(sample)
    if edit entry.removed_despite is some(known) {
      known.retain(cause => causes.has(cause))
    } else if not causes.is_empty() {
      entry = Entry { exists: true, is_shown: true, reworded_to_cite: entry.reworded_to_cite }
    } else if entry.reworded_to_cite is none and not entry.is_confirmed {
      entry.is_shown = false
    }
  }
}

// Returns the status that the server should give.
fn Model.perform(edit self, action: Action) -> Int {
  match action {
    :amend(proposal) => @amend(proposal)
    :reword(sample, _) | :remove(sample) | :keep(sample) if not @entry(sample).exists => return 404
    :reword(sample, _) if not @entry(sample).is_shown => return 409
    :reword(sample, cited) => @entry(sample).reworded_to_cite = cited
    :remove(sample) => {
      @entry(sample).is_shown = false
      @entry(sample).removed_despite = sample.causes(@proposal)
    }
    :keep(sample) => @confirm(sample, @entry(sample).reworded_to_cite)
    :adopt(sample) => @confirm(sample, none)
  }

  200
}

fn Model.confirm(edit self, sample: Sample, reworded_to_cite: Sample?) {
  is_confirmed = sample.causes(@proposal).is_empty()
  @entry(sample) = Entry { exists: true, is_shown: true, is_confirmed, reworded_to_cite }
}

fn Model.shown(self) -> List<Sample> { Sample.all.filter(sample => @entry(sample).is_shown) }

fn Model.needs_decision(self, sample: Sample) -> Bool {
  (entry, causes) = (@entry(sample), sample.causes(@proposal))
  if entry.removed_despite is some(known) { return known != causes }
  entry.is_shown and causes.is_empty() and not entry.is_confirmed
}

fn Model.number(self, sample: Sample) -> Text {
  index = @shown().find(sample) else return "[missing: {sample.name}]"
  "{index + 1}"
}

fn Model.text(self, sample: Sample) -> Text {
  if @entry(sample).reworded_to_cite is some(cited) { return "See {@number(cited)}." }
  match sample {
    :crossover => "Seal the crossover."
    :fence => "Fence the water."
    :filling => "Meet condition {@number(:fence)} before filling."
  }
}

fn send(assessor: TestClient, revision: Int, action: Action) -> Reply {
  (path, query) = ("/applications/1/conditions", "?revision={revision}")
  match action {
    :amend(proposal) => amend_as(assessor, revision, proposal.names())
    :reword(sample, cited) => {
      body = json.object().put("wording", "See [[{cited.name}]].").finish()
      assessor.patch("{path}/{sample.name}{query}", body)
    }
    :remove(sample) => assessor.delete("{path}/{sample.name}{query}")
    :keep(sample) => assessor.post("{path}/{sample.name}/keep{query}", "")
    :adopt(sample) => assessor.post("{path}/{sample.name}/adopt{query}", "")
  }
}

fn expect_draft(reply: Reply, model: Model) {
  expect keys_of(reply) == model.shown().map(sample => "{sample.name}")
  for index, sample in model.shown() {
    expect reply.int_at("draft.conditions.{index}.number") == index + 1
    expect reply.text_at("draft.conditions.{index}.text") == model.text(sample)
  }

  for sample in Sample.all {
    expect reply.json_at("draft.decisions_needed").contains(sample.name)
      == model.needs_decision(sample)
  }
}

type Actions = List<Action> where it.size <= 24

test "the server agrees with a plain model" (first: Proposal, actions: Actions) {
  set_time_limit(5m)
  with_library(() => {
    ann = add_assessor("ann")
    var model = Model { proposal: first }, revision = 1
    model.amend(first)
    expect_draft(lodge_as(ann, "DA-1", first.names()), model)

    for action in actions {
      status = model.perform(action)
      expect send(ann, revision, action).status() == status
      if status == 200 { revision += 1 }
      expect_draft(ann.get("/applications/1/draft"), model)
    }

    is_held_up = Sample.all.any(sample => model.needs_decision(sample))
      or model.shown().any(sample => model.text(sample).contains("missing"))

    approval = ann.post("/applications/1/approval?revision={revision}", "")
    expect approval.status() == if is_held_up { 409 } else { 201 }
  })
}
