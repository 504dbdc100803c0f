// Works out which of a paper's results follow from its assumptions.
import ./paper { Paper, Proof, Version }

part specs/chains, proofs/chains

// Why a result is established. A proof is given by its position among the paper's.
pub type Basis = assumption | proved_by(Size)

pub data Step { name: Text, basis: Basis }

// A proof whose first `met` premises are known to be established.
data Attempt { position: Size, met: Size }

// Lists the established results, each after all that its proof uses.
//
// Each proof waits for the first premise that it lacks, and goes on from there once that's
// established, so the time is linear in the size of the paper. Proofs in a circle just keep
// waiting.
pub fn reading_order(paper: Paper) -> List<Step> {
  // Nothing is listed without a chain, and nothing that has a chain is left out.
  claim is_chain(paper, result)
  claim every chain: Chain {
    if is_chain(paper, chain.steps) {
      every step in chain.steps { lists(result, step.name) }
    }
  }

  // A current proof counts whenever all that it uses is established.
  claim has_assumptions(paper, result) and is_closed(paper, result)
  claim has_no_repeats(result)
  claim proves_no_assumption(paper, result)
  claim terminates

  var steps = assumptions(paper)
  var established = names(steps)
  var ready = current_proofs(paper)
  var waiting = Map<Text, List<Attempt>>()
  while ready.pop() is some(attempt) {
    invariant is_chain(paper, steps)
    invariant has_assumptions(paper, steps) and has_no_repeats(steps)
    invariant proves_no_assumption(paper, steps)
    invariant every name: Text { established.has(name) == lists(steps, name) }
    invariant every other in ready { is_accurate(paper, established, other) }
    invariant every _, others in waiting {
      every other in others { is_accurate(paper, established, other) }
    }

    invariant every position in 0..paper.proofs.size {
      is_tracked(paper, established, ready, waiting, position)
    }

    decreases (unused_proofs(paper, established), ready.sum(other => work_left(paper, other)))

    argument = paper.proofs[attempt.position]
    if argument.premises.get(attempt.met) is some(premise) {
      if established.has(premise.name) {
        ready.push(Attempt { ..attempt, met: attempt.met + 1 })
      } else {
        waiting.get_or_insert(premise.name, []).push(attempt)
      }
    } else if established.add(argument.proves.name) {
      steps.push(Step { name: argument.proves.name, basis: :proved_by(attempt.position) })
      if waiting.get(argument.proves.name) is some(woken) { ready.extend(woken) }
    }
  }

  proof lists_every_chain(paper, steps)
  steps
}

pub fn names(steps: [Step]) -> Set<Text> {
  claim every name: Text { result.has(name) == lists(steps, name) }

  Set.of(steps.map(step => step.name))
}

fn assumptions(paper: Paper) -> List<Step> {
  claim has_assumptions(paper, result) and has_no_repeats(result)
  claim every step in result { step.basis is :assumption and is_justified(paper, [], step) }

  var steps = List<Step>()
  for name, statement in paper.statements {
    if statement is :assumed(_) { steps.push(Step { name, basis: :assumption }) }
  }

  steps
}

// The paper's first proof comes last, so that it's the first to be popped.
fn current_proofs(paper: Paper) -> List<Attempt> {
  claim every attempt in result {
    attempt.met == 0
      and attempt.position < paper.proofs.size
      and is_up_to_date(paper, paper.proofs[attempt.position])
  }

  claim every position, argument in paper.proofs {
    if is_up_to_date(paper, argument) { has_attempt(result, position) }
  }

  var attempts = List<Attempt>()
  for position in reverse 0..paper.proofs.size {
    if paper.is_current(paper.proofs[position]) { attempts.push(Attempt { position, met: 0 }) }
  }

  attempts
}
