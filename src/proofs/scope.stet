// Why an excerpt can stand in for the whole paper.
part of scope

pub proof fn excerpt_needs_the_same(paper: Paper, goal: Str, excerpt: Paper, avoided: Str) {
  require is_excerpt(paper, goal, excerpt)

  claim follows_without(excerpt, goal, avoided) == follows_without(paper, goal, avoided)

  prove every names: Set<Text> {
    if names.has(goal)
        and carries_over(paper, excerpt, names)
        and carries_over(excerpt, paper, names) {
      follows_without(excerpt, goal, avoided) == follows_without(paper, goal, avoided)
    }
  } by {
    still_follows(paper, excerpt, names, goal, avoided)

    // The same argument goes the other way.
    still_follows(excerpt, paper, names, goal, avoided)
  }
}

proof fn still_follows(from: Paper, to: Paper, names: Set<Text>, goal: Str, avoided: Str) {
  require carries_over(from, to, names), names.has(goal)

  claim if follows_without(from, goal, avoided) { follows_without(to, goal, avoided) }

  prove every chain: Chain {
    if is_chain(from, chain.steps)
        and lists(chain.steps, goal)
        and not lists(chain.steps, avoided) {
      follows_without(to, goal, avoided)
    }
  } by {
    chain_carries_over(from, to, names, chain.steps, avoided)
  }
}

proof fn chain_carries_over(from: Paper, to: Paper, names: Set<Text>, steps: [Step], avoided: Str) {
  require carries_over(from, to, names), is_chain(from, steps), not lists(steps, avoided)

  claim every step in steps {
    if names.has(step.name) { follows_without(to, step.name, avoided) }
  }

  if steps.last() is some(last) {
    chain_carries_over(from, to, names, steps[..steps.size - 1], avoided)
    if names.has(last.name) {
      if last.basis is :proved_by(position) {
        prove is_written(from, from.proofs[position]) and to.proofs.has(from.proofs[position])
        if to.proofs.find(from.proofs[position]) is some(moved) {
          chains.proof_follows_without(to, moved, avoided)
        }
      } else {
        chains.assumption_follows_without(to, last.name, avoided)
      }
    }
  }
}
