// What the claims mean by a plan. `ids` are the proofs that would be rechecked.
part of plans

pub spec fn would_be_current(paper: Paper, ids: [ProofId], form: Proof) -> Bool {
  (paper.proofs.has(form) and is_up_to_date(paper, form))
    or any id in ids { has_form(paper, id, form) }
}

pub spec fn would_follow(paper: Paper, ids: [ProofId], earlier: [Step], name: Str) -> Bool {
  is_assumed(paper, name) or any form: Proof {
    would_be_current(paper, ids, form)
      and form.proves.name == name
      and every premise in form.premises { lists(earlier, premise.name) }
  }
}

// Only the steps' names matter, since a recheck can move a proof to another position.
pub spec fn would_be_chain(paper: Paper, ids: [ProofId], steps: [Step]) -> Bool {
  every at in 0..steps.size { would_follow(paper, ids, steps[..at], steps[at].name) }
}

pub spec fn would_establish(paper: Paper, ids: [ProofId], goal: Str) -> Bool {
  opaque
  any chain: Chain {
    would_be_chain(paper, ids, chain.steps) and lists(chain.steps, goal)
  }
}

// No choice of these rechecks would establish the goal without this one.
pub spec fn is_essential(paper: Paper, ids: [ProofId], id: ProofId, goal: Str) -> Bool {
  every chosen: List<ProofId> {
    if not chosen.has(id) and every other in chosen { ids.has(other) } {
      not would_establish(paper, chosen, goal)
    }
  }
}

pub spec fn is_plan(paper: Paper, ids: [ProofId], goal: Str) -> Bool {
  ids.strictly_sorted((one, other) => one < other)
    and would_establish(paper, ids, goal)
    and every id in ids {
      may_recheck(paper, id) and is_essential(paper, ids, id, goal)
    }
}

pub spec fn is_beyond_rechecks(paper: Paper, goal: Str) -> Bool {
  every ids: List<ProofId> {
    if every id in ids { may_recheck(paper, id) } { not would_establish(paper, ids, goal) }
  }
}

pub spec fn may_recheck(paper: Paper, id: ProofId) -> Bool {
  opaque
  draft.is_allowed(paper, :recheck(id))
}

pub spec fn are_rechecked_in_turn(papers: [Paper], ids: [ProofId]) -> Bool {
  papers.size == ids.size + 1
    and every at, id in ids { draft.is_after_recheck(papers[at], papers[at + 1], id) }
}

// What `is_plan` and `is_beyond_rechecks` say of rechecks comes true when they're made in turn.
// `papers` has the laptop's paper at first, and then after each one.
pub proof fn rechecks_do_as_foretold(papers: [Paper], ids: [ProofId], goal: Str) {
  require are_rechecked_in_turn(papers, ids)

  claim if chains.reading_order(papers[ids.size]) returns steps {
    lists(steps, goal) == would_establish(papers[0], ids, goal)
  }

  // No recheck changes whether another is refused.
  claim every id: ProofId {
    may_recheck(papers[ids.size], id) == may_recheck(papers[0], id)
  }

  rest_do_as_much(papers, ids, goal, ids.size)
  if chains.reading_order(papers[ids.size]) returns steps {
    no_rechecks_change_nothing(papers[ids.size], steps, goal)
  }
}
