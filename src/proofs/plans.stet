// Why trying out renewals on an excerpt tells what rechecks would do.
part of plans

spec fn id_of(form: Proof) -> ProofId {
  ProofId { name: form.proves.name, author: form.author, label: form.label }
}

spec fn ids_of(forms: [Proof]) -> [ProofId] {
  claim every id: ProofId {
    result.has(id) == any form in forms { id_of(form) == id }
  }

  forms.map(form => id_of(form))
}

spec fn are_forms_of(paper: Paper, id: ProofId, forms: [Proof]) -> Bool {
  every form: Proof { forms.has(form) == has_form(paper, id, form) }
}

spec fn is_twin(one: Proof, other: Proof) -> Bool {
  id_of(one) == id_of(other) and draft.has_same_premises(one, other)
}

spec fn is_renewal(paper: Paper, form: Proof) -> Bool {
  is_up_to_date(paper, form)
    and may_recheck(paper, id_of(form))
    and any shown: Proof { is_written(paper, shown) and is_twin(form, shown) }
}

spec fn has_current_form(paper: Paper, id: ProofId) -> Bool {
  any form in paper.proofs { id_of(form) == id and is_up_to_date(paper, form) }
}

spec fn renews_all(paper: Paper, renewed: [Proof]) -> Bool {
  every id: ProofId {
    if may_recheck(paper, id) { has_current_form(paper, id) or ids_of(renewed).has(id) }
  }
}

spec fn has_current_twin(paper: Paper, ids: [ProofId], form: Proof) -> Bool {
  any twin: Proof { would_be_current(paper, ids, twin) and is_twin(form, twin) }
}

// A chain still holds if each of its proofs is replaced by one with the same premises.
proof fn twins_establish(one: Paper, ids: [ProofId], other: Paper, others: [ProofId], goal: Str) {
  require every name: Text { one.statements.get(name) == other.statements.get(name) }
  require every form: Proof {
    if would_be_current(one, ids, form) { has_current_twin(other, others, form) }
  }

  claim if would_establish(one, ids, goal) { would_establish(other, others, goal) }

  prove every chain: Chain {
    if would_be_chain(one, ids, chain.steps) { would_be_chain(other, others, chain.steps) }
  } by {
    prove every at, step in chain.steps {
      would_follow(other, others, chain.steps[..at], step.name)
    } by {
      twins_follow(other, others, chain.steps[..at])
    }
  }
}

proof fn twins_follow(paper: Paper, ids: [ProofId], earlier: [Step]) {
  claim every form: Proof {
    if has_current_twin(paper, ids, form)
        and every premise in form.premises { lists(earlier, premise.name) } {
      would_follow(paper, ids, earlier, form.proves.name)
    }
  } by {
    prove every twin: Proof {
      if is_twin(form, twin) {
        every premise in twin.premises { chains.has_premise(form, premise.name) }
      }
    }
  }
}

proof fn more_rechecks_establish(paper: Paper, ids: [ProofId], more: [ProofId], goal: Str) {
  require every id in ids {
    more.has(id) or (may_recheck(paper, id) and has_current_form(paper, id))
  }

  claim if would_establish(paper, ids, goal) { would_establish(paper, more, goal) }

  twins_establish(paper, ids, paper, more, goal)
}

proof fn forms_are_twins(paper: Paper, form: Proof) {
  require may_recheck(paper, id_of(form)), is_written(paper, form)

  claim every other: Proof {
    if is_written(paper, other) and id_of(other) == id_of(form) { is_twin(form, other) }
  }
}

proof fn no_rechecks_change_nothing(paper: Paper, steps: [Step], goal: Str) {
  require is_full_chain(paper, steps)

  claim would_establish(paper, [], goal) == lists(steps, goal)

  prove every chain: Chain {
    if would_be_chain(paper, [], chain.steps) and lists(chain.steps, goal) { lists(steps, goal) }
  } by {
    lists_all_that_follow(paper, steps, chain.steps, chain.steps.size)
  }
}

proof fn lists_all_that_follow(paper: Paper, steps: [Step], chain: [Step], count: Int) {
  require is_full_chain(paper, steps), would_be_chain(paper, [], chain), 0 <= count <= chain.size

  claim every at in 0..count { lists(steps, chain[at].name) }

  if count > 0 { lists_all_that_follow(paper, steps, chain, count - 1) }
}

proof fn trial_tells(paper: Paper, renewed: [Proof], trial: Paper, steps: [Step], goal: Str) {
  require identical(trial.statements, paper.statements), trial.proofs == paper.proofs + renewed
  require is_full_chain(trial, steps), every form in renewed { is_renewal(paper, form) }

  claim would_establish(paper, ids_of(renewed), goal) == lists(steps, goal)

  no_rechecks_change_nothing(trial, steps, goal)
  prove every form: Proof {
    if would_be_current(paper, ids_of(renewed), form) { has_current_twin(trial, [], form) }
  } by {
    if renewed.first_where(other => id_of(other) == id_of(form)) is some(twin) {
      forms_are_twins(paper, form)
      prove would_be_current(trial, [], twin) and is_twin(form, twin)
    }
  }

  twins_establish(paper, ids_of(renewed), trial, [], goal)
  prove every form in renewed {
    every shown: Proof {
      if is_written(paper, shown) and is_twin(form, shown) {
        would_be_current(paper, ids_of(renewed), shown)
      }
    }
  }

  twins_establish(trial, [], paper, ids_of(renewed), goal)
}

// A chain of the trial needs only the renewals that its steps give.
proof fn used_renewals_establish(
  paper: Paper,
  used: [Proof],
  trial: Paper,
  steps: [Step],
  goal: Str,
) {
  require identical(trial.statements, paper.statements),
    chains.is_chain(trial, steps),
    lists(steps, goal)
  require every form in used { is_renewal(paper, form) }
  require every step in steps { is_provided(paper, used, trial, step) }

  claim would_establish(paper, ids_of(used), goal)

  prove every at in 0..steps.size {
    would_follow(paper, ids_of(used), steps[..at], steps[at].name)
  } by {
    if steps[at].basis is :proved_by(position) {
      prove has_current_twin(paper, ids_of(used), trial.proofs[position])
      twins_follow(paper, ids_of(used), steps[..at])
    }
  }
}

spec fn is_provided(paper: Paper, used: [Proof], trial: Paper, step: Step) -> Bool {
  if step.basis is :proved_by(position) and trial.proofs.get(position) is some(form) {
    paper.proofs.has(form) or used.has(form)
  }
}

proof fn all_renewals_tell(paper: Paper, renewed: [Proof], goal: Str) {
  require renews_all(paper, renewed)

  claim would_establish(paper, ids_of(renewed), goal) or is_beyond_rechecks(paper, goal)

  prove every ids: List<ProofId> {
    if (every id in ids { may_recheck(paper, id) }) and would_establish(paper, ids, goal) {
      would_establish(paper, ids_of(renewed), goal)
    }
  } by {
    more_rechecks_establish(paper, ids, ids_of(renewed), goal)
  }
}

// If the rest fall short without this renewal, so does any choice of them.
proof fn rest_tell(paper: Paper, rest: [Proof], form: Proof, goal: Str) {
  claim would_establish(paper, ids_of(rest), goal)
    or is_essential(paper, ids_of(rest + [form]), id_of(form), goal)

  prove every chosen: List<ProofId> {
    if (every id in chosen { ids_of(rest).has(id) }) and would_establish(paper, chosen, goal) {
      would_establish(paper, ids_of(rest), goal)
    }
  }
}

// These renewals are enough, and those from `tried` on are essential.
spec fn is_trimmed(paper: Paper, renewed: [Proof], tried: Int, goal: Str) -> Bool {
  would_establish(paper, ids_of(renewed), goal)
    and (every form in renewed { is_renewal(paper, form) })
    and every at, form in renewed {
      at < tried or is_essential(paper, ids_of(renewed), id_of(form), goal)
    }
}

proof fn one_more_is_tried(paper: Paper, renewed: [Proof], at: Int, goal: Str) {
  require 0 <= at < renewed.size, is_trimmed(paper, renewed, at + 1, goal)

  claim if would_establish(paper, ids_of(renewed.without(at)), goal) {
    is_trimmed(paper, renewed.without(at), at, goal)
  } else {
    is_trimmed(paper, renewed.without(at) + [renewed[at]], at, goal)
  }

  rest = renewed.without(at)
  prove every id: ProofId {
    ids_of(rest + [renewed[at]]).has(id) == ids_of(renewed).has(id)
  }

  prove every id in ids_of(rest) { ids_of(renewed).has(id) }
  rest_tell(paper, rest, renewed[at], goal)
  more_rechecks_establish(paper, ids_of(renewed), ids_of(rest + [renewed[at]]), goal)
}

proof fn excerpt_has_same_plans(paper: Paper, excerpt: Paper, goal: Str) {
  require scope.is_excerpt(paper, goal, excerpt)

  claim has_same_plans(paper, excerpt, goal)

  prove every names: Set<Text> {
    if scope.is_excerpt_about(paper, names, excerpt) and names.has(goal) {
      has_same_plans(paper, excerpt, goal)
    }
  } by {
    plans_carry_over(paper, excerpt, names, goal)
  }
}

spec fn has_same_plans(paper: Paper, excerpt: Paper, goal: Str) -> Bool {
  (if is_beyond_rechecks(excerpt, goal) { is_beyond_rechecks(paper, goal) })
    and every ids: List<ProofId> {
      if is_plan(excerpt, ids, goal) { is_plan(paper, ids, goal) }
    }
}

proof fn plans_carry_over(paper: Paper, excerpt: Paper, names: Set<Text>, goal: Str) {
  require scope.is_excerpt_about(paper, names, excerpt), names.has(goal)

  claim has_same_plans(paper, excerpt, goal)

  prove every id: ProofId {
    may_recheck(excerpt, id) == (names.has(id.name) and may_recheck(paper, id))
  } by {
    permission_carries_over(paper, excerpt, names, id)
  }

  prove every ids: List<ProofId> {
    would_establish(paper, ids, goal) == would_establish(excerpt, ids, goal)
  } by {
    still_establish(paper, ids, excerpt, ids, names, goal)
    still_establish(excerpt, ids, paper, ids, names, goal)
  }

  prove every ids: List<ProofId> {
    if is_beyond_rechecks(excerpt, goal) and every id in ids { may_recheck(paper, id) } {
      not would_establish(paper, ids, goal)
    }
  } by {
    spec inside = ids.filter(id => names.has(id.name))
    still_establish(paper, ids, excerpt, inside, names, goal)
  }
}

proof fn permission_carries_over(from: Paper, to: Paper, names: Set<Text>, id: ProofId) {
  require scope.carries_over(from, to, names), scope.carries_over(to, from, names)

  claim if names.has(id.name) and may_recheck(from, id) { may_recheck(to, id) }
}

proof fn still_establish(
  from: Paper,
  ids: [ProofId],
  to: Paper,
  others: [ProofId],
  names: Set<Text>,
  goal: Str,
) {
  require scope.carries_over(from, to, names), names.has(goal)
  require every id in ids { others.has(id) or not names.has(id.name) }

  claim if would_establish(from, ids, goal) { would_establish(to, others, goal) }

  prove every chain: Chain {
    if would_be_chain(from, ids, chain.steps) and lists(chain.steps, goal) {
      would_establish(to, others, goal)
    }
  } by {
    inner_steps_hold(from, ids, to, others, names, chain.steps)
  }
}

spec fn steps_among(steps: [Step], names: Set<Text>) -> [Step] {
  claim every name: Text {
    lists(result, name) == (names.has(name) and lists(steps, name))
  }

  last = steps.last() else return []
  earlier = steps_among(steps[..steps.size - 1], names)
  if names.has(last.name) { earlier + [last] } else { earlier }
}

proof fn inner_steps_hold(
  from: Paper,
  ids: [ProofId],
  to: Paper,
  others: [ProofId],
  names: Set<Text>,
  steps: [Step],
) {
  require scope.carries_over(from, to, names), would_be_chain(from, ids, steps)
  require every id in ids { others.has(id) or not names.has(id.name) }

  claim would_be_chain(to, others, steps_among(steps, names))

  if steps.last() is some(last) {
    earlier = steps[..steps.size - 1]
    inner_steps_hold(from, ids, to, others, names, earlier)
    prove would_follow(from, ids, earlier, last.name)
    if names.has(last.name) {
      prove would_follow(to, others, steps_among(earlier, names), last.name)
    }
  }
}

proof fn rest_do_as_much(papers: [Paper], ids: [ProofId], goal: Str, done: Int) {
  require are_rechecked_in_turn(papers, ids), 0 <= done <= ids.size

  claim would_establish(papers[done], ids[done..], goal) == would_establish(papers[0], ids, goal)
  claim every id: ProofId { may_recheck(papers[done], id) == may_recheck(papers[0], id) }

  if done > 0 {
    rest_do_as_much(papers, ids, goal, done - 1)
    recheck_leaves_twins(papers[done - 1], papers[done], ids[done - 1])
    first_recheck_is_made(papers[done - 1], papers[done], ids[done - 1], ids[done..], goal)
    twins_may_be_rechecked(papers[done - 1], papers[done])
    twins_may_be_rechecked(papers[done], papers[done - 1])
  }
}

spec fn has_written_twin(paper: Paper, form: Proof) -> Bool {
  any twin: Proof { is_written(paper, twin) and is_twin(form, twin) }
}

spec fn has_twins_in(one: Paper, other: Paper) -> Bool {
  (every name: Text { one.statements.get(name) == other.statements.get(name) })
    and every form: Proof {
      if is_written(one, form) { has_written_twin(other, form) }
    }
}

spec fn makes_current(before: Paper, after: Paper, id: ProofId) -> Bool {
  every form: Proof {
    if draft.is_named(form, id) {
      if is_written(after, form) { after.proofs.has(form) and is_up_to_date(after, form) }
    } else {
      before.proofs.has(form) == after.proofs.has(form)
        and is_written(before, form) == is_written(after, form)
    }
  }
}

proof fn recheck_leaves_twins(before: Paper, after: Paper, id: ProofId) {
  require draft.is_after_recheck(before, after, id)

  claim makes_current(before, after, id)
  claim has_twins_in(before, after)
  claim has_twins_in(after, before)
}

proof fn first_recheck_is_made(
  before: Paper,
  after: Paper,
  id: ProofId,
  rest: [ProofId],
  goal: Str,
) {
  require has_twins_in(before, after), has_twins_in(after, before), makes_current(before, after, id)

  claim would_establish(after, rest, goal) == would_establish(before, [id] + rest, goal)

  // Every form of this proof counts in both papers, and the other proofs are as they were.
  prove every form: Proof {
    if draft.is_named(form, id) {
      would_be_current(after, rest, form) == is_written(after, form)
        and would_be_current(before, [id] + rest, form) == is_written(before, form)
    } else {
      would_be_current(after, rest, form) == would_be_current(before, [id] + rest, form)
    }
  }

  twins_establish(before, [id] + rest, after, rest, goal)
  twins_establish(after, rest, before, [id] + rest, goal)
}

proof fn twins_may_be_rechecked(one: Paper, other: Paper) {
  require has_twins_in(one, other), has_twins_in(other, one)

  claim every id: ProofId {
    if may_recheck(one, id) { may_recheck(other, id) }
  }
}
