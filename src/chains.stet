// Works out which of a paper's results follow from its assumptions.
import ./paper { Paper }

// Why a result is established. A proof is given by its position among the paper's.
pub type Basis = assumption | proved_by(Size)

pub data Step { name: Text, basis: Basis }

// A proof whose first `met` premises are known to be established.
data Attempt { position: Size, met: Size }

// Lists the established results, each after all that its proof uses.
//
// Each proof waits for the first premise that it lacks, and goes on from there once that's
// established, so the time is linear in the size of the paper. Proofs in a circle just keep
// waiting.
pub fn reading_order(paper: Paper) -> List<Step> {
  var steps = assumptions(paper)
  var established = names(steps)
  var ready = current_proofs(paper)
  var waiting = Map<Text, List<Attempt>>()
  while ready.pop() is some(attempt) {
    argument = paper.proofs[attempt.position]
    if argument.premises.get(attempt.met) is some(premise) {
      if established.has(premise.name) {
        ready.push(Attempt { ..attempt, met: attempt.met + 1 })
      } else {
        waiting.get_or_insert(premise.name, []).push(attempt)
      }
    } else if established.add(argument.proves.name) {
      steps.push(Step { name: argument.proves.name, basis: :proved_by(attempt.position) })
      if waiting.get(argument.proves.name) is some(woken) { ready.extend(woken) }
    }
  }

  steps
}

pub fn names(steps: [Step]) -> Set<Text> { Set.of(steps.map(step => step.name)) }

fn assumptions(paper: Paper) -> List<Step> {
  var steps = List<Step>()
  for name, statement in paper.statements {
    if statement is :assumed(_) { steps.push(Step { name, basis: :assumption }) }
  }

  steps
}

// The paper's first proof comes last, so that it's the first to be popped.
fn current_proofs(paper: Paper) -> List<Attempt> {
  var attempts = List<Attempt>()
  for position in reverse 0..paper.proofs.size {
    if paper.is_current(paper.proofs[position]) { attempts.push(Attempt { position, met: 0 }) }
  }

  attempts
}
