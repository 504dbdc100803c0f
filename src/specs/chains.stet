// What the claims mean by a chain, and what changing a statement does to the checkmarks. These
// definitions share nothing with the code that they judge.
part of chains

pub spec fn reads_as(paper: Paper, version: Version) -> Bool {
  paper.statements.get(version.name) == :assumed(version.wording)
    or paper.statements.get(version.name) == :stated(version.wording)
}

pub spec fn is_up_to_date(paper: Paper, argument: Proof) -> Bool {
  reads_as(paper, argument.proves)
    and every premise in argument.premises { reads_as(paper, premise) }
}

pub spec fn has_premise(argument: Proof, name: Str) -> Bool {
  any premise in argument.premises { premise.name == name }
}

pub spec fn lists(steps: [Step], name: Str) -> Bool {
  any step in steps { step.name == name }
}

pub spec fn is_justified(paper: Paper, earlier: [Step], step: Step) -> Bool {
  match step.basis {
    :assumption => paper.statements.get(step.name) is some(:assumed(_))
    :proved_by(position) => paper.proofs.get(position) is some(argument)
      and argument.proves.name == step.name
      and is_up_to_date(paper, argument)
      and every premise in argument.premises { lists(earlier, premise.name) }
  }
}

// This lets a claim range over lists of steps of any length.
pub spec data Chain { steps: List<Step> }

// Each step rests only on earlier ones, so a chain has no circle.
pub spec fn is_chain(paper: Paper, steps: [Step]) -> Bool {
  every at in 0..steps.size { is_justified(paper, steps[..at], steps[at]) }
}

pub spec fn has_no_repeats(steps: [Step]) -> Bool {
  every later in 0..steps.size {
    every earlier in 0..later { steps[earlier].name != steps[later].name }
  }
}

pub spec fn has_assumptions(paper: Paper, steps: [Step]) -> Bool {
  every name, statement in paper.statements {
    if statement is :assumed(_) { lists(steps, name) }
  }
}

pub spec fn proves_no_assumption(paper: Paper, steps: [Step]) -> Bool {
  every step in steps {
    if is_assumed(paper, step.name) { step.basis is :assumption }
  }
}

pub spec fn is_closed(paper: Paper, steps: [Step]) -> Bool {
  every argument in paper.proofs {
    if is_up_to_date(paper, argument)
        and every premise in argument.premises { lists(steps, premise.name) } {
      lists(steps, argument.proves.name)
    }
  }
}

pub spec fn is_assumed(paper: Paper, name: Str) -> Bool {
  paper.statements.get(name) is some(:assumed(_))
}

// A proof that counts: it's current, and nothing that it uses needs the result that it proves.
pub spec fn is_valid(paper: Paper, argument: Proof) -> Bool {
  is_up_to_date(paper, argument) and every premise in argument.premises {
    follows_without(paper, premise.name, argument.proves.name)
  }
}

// What `reading_order` claims of its result.
pub spec fn is_full_chain(paper: Paper, steps: [Step]) -> Bool {
  is_chain(paper, steps) and has_assumptions(paper, steps) and is_closed(paper, steps)
}

pub spec fn follows_without(paper: Paper, name: Str, avoided: Str) -> Bool {
  any chain: Chain {
    is_chain(paper, chain.steps) and lists(chain.steps, name) and not lists(chain.steps, avoided)
  }
}

pub spec fn differ_only_in(before: Paper, after: Paper, changed: Str) -> Bool {
  before.proofs == after.proofs and every name: Text {
    name == changed or before.statements.get(name) == after.statements.get(name)
  }
}

// No proof has been written for what this statement says now. That includes any disputed one.
pub spec fn has_new_words(paper: Paper, name: Str) -> Bool {
  every argument in paper.proofs {
    (argument.proves.name != name or not reads_as(paper, argument.proves))
      and every premise in argument.premises {
        premise.name != name or not reads_as(paper, premise)
      }
  }
}

// Giving one statement new words leaves established exactly the other results that had a chain
// without it.
pub proof fn rewording_unsettles_exactly(before: Paper, after: Paper, changed: Str, name: Str) {
  require differ_only_in(before, after, changed), has_new_words(after, changed), name != changed

  claim if reading_order(after) returns steps {
    lists(steps, name) == follows_without(before, name, changed)
  }

  if reading_order(after) returns steps {
    keeps_independent_results(before, after, changed, name, steps)
    keeps_nothing_else(before, after, changed, name, steps)
  }
}

// Whatever a statement is changed to, even words that it had before or the same words with or
// without `assume`:
pub proof fn any_change_unsettles_exactly(before: Paper, after: Paper, changed: Str, name: Str) {
  require differ_only_in(before, after, changed)

  // A result that didn't need it keeps its checkmark.
  claim if reading_order(after) returns steps and follows_without(before, name, changed) {
    lists(steps, name)
  }

  // It has a checkmark itself exactly if it's now assumed, or if a proof of its present words uses
  // only results that didn't need it.
  claim if reading_order(after) returns steps {
    lists(steps, changed)
      == (is_assumed(after, changed) or any argument in after.proofs {
        argument.proves.name == changed
          and is_up_to_date(after, argument)
          and every premise in argument.premises { follows_without(before, premise.name, changed) }
      })
  }

  // If it has none, neither has any result that needed it.
  claim if reading_order(after) returns steps and not lists(steps, changed) {
    lists(steps, name) == follows_without(before, name, changed)
  }

  if reading_order(after) returns steps {
    same_without_changed(before, after, changed)
    established_means(after, steps, changed)
  }
}

// While a statement has a checkmark, only its words matter to other results. So going back to old
// words brings back all that they supported, and so does proving what used to be assumed.
pub proof fn same_words_support_the_same(before: Paper, after: Paper, changed: Version, name: Str) {
  require differ_only_in(before, after, changed.name)
  require reads_as(before, changed), reads_as(after, changed)

  claim if reading_order(before) returns earlier and reading_order(after) returns steps {
    if lists(earlier, changed.name) and lists(steps, changed.name) {
      lists(steps, name) == lists(earlier, name)
    }
  }

  if reading_order(before) returns earlier and reading_order(after) returns steps {
    if lists(earlier, changed.name) and lists(steps, changed.name) {
      keeps_start_of_chain(before, after, changed, earlier, steps, earlier.size)
      keeps_start_of_chain(after, before, changed, steps, earlier, steps.size)
    }
  }
}
