// What the claims mean by one result's reading order, and by what it depends on.
part of grounds

// These steps end in the goal, use only current proofs, and have each result once, after all that
// it uses.
pub spec fn stands_alone(paper: Paper, steps: [Step], goal: Str) -> Bool {
  is_chain(paper, steps)
    and has_no_repeats(steps)
    and steps.last() is some(step)
    and step.name == goal
}

pub spec fn is_by(paper: Paper, step: Step, id: ProofId) -> Bool {
  step.basis is :proved_by(position)
    and paper.proofs.get(position) is some(form)
    and is_named(form, id)
}

pub spec fn ends_by(paper: Paper, steps: [Step], id: ProofId) -> Bool {
  steps.last() is some(step) and is_by(paper, step, id)
}

// A form of this proof is valid, which is when `show` lists it as "by" or "also by".
pub spec fn counts(paper: Paper, id: ProofId) -> Bool {
  any form in paper.proofs { is_named(form, id) and chains.is_valid(paper, form) }
}

// Every chain for `name` goes through this other result.
pub spec fn depends_on(paper: Paper, name: Str, other: Str) -> Bool {
  name != other and not follows_without(paper, name, other)
}
