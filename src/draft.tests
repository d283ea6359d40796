import ./assessment { Change, Edit, Library }
import ./conditions { Clause }
import ./model { Action, File, Proposal, Shelf, Step }
import ./samples { after, amendment, rewording }

// Returns the draft that the last of these changes makes.
fn draft_after(changes: [Change]) -> Draft {
  last = changes.size - 1
  Draft(after(changes), after(changes[..last]), changes[last])
}

test "a new clause renumbers those after it, and the references to them" {
  own = Change.add("Gate", "Conditions [[fence]] and [[filling]] apply.", none)
  draft = draft_after([amendment(["pool"]), own, amendment(["pool", "driveway"])])

  expect draft.conditions.map(line => "{line.number}. {line.text}") == [
    "1. Seal the crossover.",
    "2. Fence the water.",
    "3. Meet condition 2 before filling.",
    "4. Conditions 2 and 3 apply.",
  ]

  expect draft.moves.first_items(2)
    == [Move { key: "crossover", from: none, to: 1 }, Move { key: "fence", from: 1, to: 2 }]
}

test "a reference to a removed condition never shows another's number" {
  draft = draft_after([amendment(["pool"]), :remove("fence")])
  expect draft.conditions.map(line => line.text)
    == ["Meet condition [missing: fence] before filling."]
  expect draft.broken_references == [BrokenReferences { key: "filling", missing: ["fence"] }]
  expect draft.left_out is [LeftOut { key: "fence", reason: :removed, .. }]
  expect draft.moves.has(Move { key: "fence", from: 1, to: none })
}

test "conditions at the same position are ordered by key" {
  draft = draft_after([
    amendment(["spa"]),
    amendment(["spa", "driveway"]),
    :revise("fence", Edit { position: 10 }),
    amendment(["spa", "driveway"]),
  ])
  expect draft.conditions.map(line => line.key) == ["crossover", "fence"] and draft.moves.is_empty()
}

test "a draft lists the decisions that it's waiting for" {
  draft = draft_after([amendment(["spa"]), rewording("fence", "Use glass."), amendment([])])
  expect draft.decisions_needed == [Decision { key: "fence", reason: :lost_cause, causes: [] }]
}

expect draft_after([amendment([])]).conditions.is_empty()

// ## Against the plain model
// With no server, this can try many more histories than main.tests does.

fn library_of(shelf: Shelf) -> Library {
  Map.of_pairs(shelf.latest.map((key, latest) => {
    (
      key,
      Clause {
        version: latest.number,
        title: latest.title,
        wording: latest.sentence.wording(),
        position: latest.position,
        triggers: latest.triggers,
        is_withdrawn: latest.is_withdrawn,
      },
    )
  }))
}

fn change_for(action: Action, library: Library) -> Change? {
  match action {
    :amend(proposal) => :amend(proposal.names(), library)
    :add(sentence, place) => :add("Own", sentence.wording(), place?.position)
    :reword(name, sentence) => :revise(name.key, Edit { wording: sentence.wording() })
    :retitle(name, heading) => :revise(name.key, Edit { title: heading.text })
    :move(name, place) => :revise(name.key, Edit { position: place.position })
    :remove(name) => :remove(name.key)
    :keep(name, even_if_withdrawn) => :keep(name.key, library.get(name.key), even_if_withdrawn)
    :adopt(name) => :adopt(name.key, try library.get(name.key))
    :refresh => :refresh(library)
  }
}

fn refusal_of(edit current: Assessment, change: Change) -> Text? {
  current.apply(change) catch refusal {
    return match refusal {
      :condition_not_found => "not_found"
      :cites_unknown_own_keys(_) => "unknown_condition"
      :clause_missing(_) => "clause_missing"
      :adopts_withdrawn_clause | :keeps_withdrawn_clause(_) | :approves_withdrawn_clauses(_) =>
        "clause_withdrawn"
      else => "{refusal}"
    }
  }

  none
}

fn expect_action(
  edit current: Assessment,
  edit file: File,
  action: Action,
  shelf: Shelf,
  approval: Draft? = none,
) {
  refusal = file.perform(action, shelf)
  change = change_for(action, library_of(shelf)) else return
  previous = copy current
  expect refusal_of(edit current, change) == refusal
  if refusal is none {
    expect Draft(current, previous, change, approval) == file.draft()
  }
}

test "drafts and refusals agree with a plain model" (first: Proposal, steps: List<Step>) {
  var shelf = Shelf {}, current = after([amendment(first.names())])
  var file = File(first, shelf), approval: Draft? = none
  for step in steps {
    match step {
      :act(action) => expect_action(edit current, edit file, action, shelf, approval)
      :amend(proposal) => expect_action(edit current, edit file, :amend(proposal), shelf, approval)
      :publish(name, change) => _ = shelf.publish(name.key, shelf.changed(name.key, change))
      :take_up(name, change) => {
        _ = shelf.publish(name.key, shelf.changed(name.key, change))
        expect_action(edit current, edit file, :refresh, shelf, approval)
      }
      :modify(proposal) => if refusal_of(edit current, :approve(library_of(shelf))) is none {
        approval = Draft(current, current, :approve(library_of(shelf)))
        inherited = current.for_modification()
        current = copy inherited
        first_change = Change.amend(proposal.names(), library_of(shelf))
        current.apply(first_change)
        file = file.modified(proposal, shelf)
        expect Draft(current, inherited, first_change, approval) == file.draft()
      }
    }

    var tried = copy current
    expect refusal_of(edit tried, :approve(library_of(shelf))) == file.approval_refusal(shelf)
  }
}

test "the model and the code both refuse an assessor's 201st condition" {
  var shelf = Shelf {}, current = after([amendment(["spa"])])
  var file = File(Proposal { has_driveway: false, has_pool: false, has_spa: true }, shelf)
  add = Action.add(:see(:fence), none)
  for _ in 0..200 {
    expect file.perform(add, shelf) is none
    current.apply(:add("Own", "See [[fence]].", none))
  }

  expect_action(edit current, edit file, add, shelf)
  expect current.conditions.size == 201
}
