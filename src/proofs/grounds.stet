// Why a reading order still stands once it's cut down, and has all that its result needs.
part of grounds

spec fn has_its_premises(paper: Paper, wanted: Set<Text>, step: Step) -> Bool {
  if wanted.has(step.name)
      and step.basis is :proved_by(position)
      and paper.proofs.get(position) is some(argument) {
    every premise in argument.premises { wanted.has(premise.name) }
  }
}

spec fn is_last_wanted(steps: [Step], wanted: Set<Text>, goal: Str) -> Bool {
  every at, step in steps {
    if wanted.has(step.name) {
      any later in at..steps.size { steps[later].name == goal }
    }
  }
}

proof fn premises_come_earlier(paper: Paper, steps: [Step], at: Int) {
  require is_chain(paper, steps), has_no_repeats(steps), 0 <= at < steps.size

  claim if steps[at].basis is :proved_by(position) {
    paper.proofs.get(position) is some(argument)
      and every later in at..steps.size { not has_premise(argument, steps[later].name) }
  }
}

proof fn wanted_steps_stand(paper: Paper, steps: [Step], wanted: Set<Text>) {
  require is_chain(paper, steps), has_no_repeats(steps)
  require every step in steps { has_its_premises(paper, wanted, step) }

  claim is_chain(paper, steps.filter(step => wanted.has(step.name)))
  claim has_no_repeats(steps.filter(step => wanted.has(step.name)))

  if steps.size > 0 { wanted_steps_stand(paper, steps[..steps.size - 1], wanted) }
}

proof fn wanted_steps_end(steps: [Step], wanted: Set<Text>, goal: Str) {
  require wanted.has(goal), is_last_wanted(steps, wanted, goal)

  claim if steps.filter(step => wanted.has(step.name)).last() is some(last) { last.name == goal }

  if steps.last() is some(last) and last.name != goal {
    wanted_steps_end(steps[..steps.size - 1], wanted, goal)
  }
}

spec fn is_same_paper(one: Paper, other: Paper) -> Bool {
  one.proofs == other.proofs
    and every name: Text { one.statements.get(name) == other.statements.get(name) }
}

spec fn offers(bases: Map<Text, List<Basis>>, name: Str, basis: Basis) -> Bool {
  bases.get(name) is some(choices) and choices.has(basis)
}

spec fn is_basis_for(paper: Paper, name: Str, basis: Basis) -> Bool {
  match basis {
    :assumption => chains.is_assumed(paper, name)
    :proved_by(position) => paper.proofs.get(position) is some(form) and form.proves.name == name
  }
}

proof fn given_proofs_are_valid(paper: Paper, steps: [Step]) {
  require is_chain(paper, steps), has_no_repeats(steps)

  claim every at, step in steps {
    if step.basis is :proved_by(position) {
      paper.proofs.get(position) is some(form) and chains.is_valid(paper, form)
    }
  } by {
    chains.earlier_follows_without(paper, steps, at, step.name)
  }
}

proof fn second_turn_is_justified(paper: Paper, turns: [Step], start: Int, at: Int, route: [Step]) {
  require 0 <= start <= at < turns.size, is_chain(paper, turns[start..])
  require every done in start..at { lists(route, turns[done].name) }

  claim chains.is_justified(paper, route, turns[at])
}
