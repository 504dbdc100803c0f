// Why `reading_order` meets its claims.
part of chains

spec fn has_attempt(attempts: [Attempt], position: Int) -> Bool {
  any attempt in attempts { attempt.position == position }
}

spec fn is_accurate(paper: Paper, established: Set<Text>, attempt: Attempt) -> Bool {
  paper.proofs.get(attempt.position) is some(argument)
    and is_up_to_date(paper, argument)
    and attempt.met <= argument.premises.size
    and every at in 0..attempt.met { established.has(argument.premises[at].name) }
}

// A proof that could still add a result is ready, or waits for a premise that it really lacks.
spec fn is_tracked(
  paper: Paper,
  established: Set<Text>,
  ready: [Attempt],
  waiting: Map<Text, List<Attempt>>,
  position: Int,
) -> Bool {
  argument = paper.proofs.get(position) else return true
  not is_up_to_date(paper, argument)
    or established.has(argument.proves.name)
    or has_attempt(ready, position)
    or any premise in argument.premises {
      not established.has(premise.name)
        and waiting.get(premise.name) is some(attempts)
        and has_attempt(attempts, position)
    }
}

pub proof fn lists_every_chain(paper: Paper, steps: [Step]) {
  require has_assumptions(paper, steps), is_closed(paper, steps)

  claim every chain: Chain {
    if is_chain(paper, chain.steps) {
      every step in chain.steps { lists(steps, step.name) }
    }
  } by {
    if is_chain(paper, chain.steps) {
      lists_start_of_chain(paper, steps, chain.steps, chain.steps.size)
    }
  }
}

proof fn lists_start_of_chain(paper: Paper, steps: [Step], chain: [Step], count: Int) {
  require has_assumptions(paper, steps), is_closed(paper, steps)
  require is_chain(paper, chain), 0 <= count <= chain.size

  claim every at in 0..count { lists(steps, chain[at].name) }

  if count > 0 { lists_start_of_chain(paper, steps, chain, count - 1) }
}

// The loop ends because each turn either establishes a result, or moves one attempt along.
spec fn unused_proofs(paper: Paper, established: Set<Text>) -> Int {
  paper.proofs.count(argument => not established.has(argument.proves.name))
}

spec fn work_left(paper: Paper, attempt: Attempt) -> Int {
  argument = paper.proofs.get(attempt.position) else return 0
  1 + max(argument.premises.size - attempt.met, 0)
}

spec fn without(chain: [Step], name: Str) -> [Step] {
  claim every other: Text {
    lists(result, other) == (other != name and lists(chain, other))
  }

  last = chain.last() else return []
  earlier = without(chain[..chain.size - 1], name)
  if last.name == name { earlier } else { earlier + [last] }
}

// No current proof uses a statement that has new words, so a chain can do without it.
proof fn chain_holds_without(before: Paper, after: Paper, changed: Str, chain: [Step]) {
  require differ_only_in(before, after, changed), has_new_words(after, changed)
  require is_chain(after, chain)

  claim is_chain(before, without(chain, changed))

  if chain.last() is some(last) {
    earlier = chain[..chain.size - 1]
    chain_holds_without(before, after, changed, earlier)
  }
}

proof fn keeps_nothing_else(before: Paper, after: Paper, changed: Str, name: Str, steps: [Step]) {
  require differ_only_in(before, after, changed), has_new_words(after, changed)
  require is_chain(after, steps), name != changed

  claim if lists(steps, name) { follows_without(before, name, changed) }

  chain_holds_without(before, after, changed, steps)
}

proof fn keeps_independent_results(
  before: Paper,
  after: Paper,
  changed: Str,
  name: Str,
  steps: [Step],
) {
  require differ_only_in(before, after, changed),
    has_assumptions(after, steps),
    is_closed(after, steps)

  claim if follows_without(before, name, changed) { lists(steps, name) }

  lists_every_chain(after, steps)
}

// A chain that avoids the changed statement is a chain of either paper.
pub proof fn same_without_changed(before: Paper, after: Paper, changed: Str) {
  require differ_only_in(before, after, changed)

  claim every name: Text {
    follows_without(before, name, changed) == follows_without(after, name, changed)
  }
}

// What comes before a result's first step follows without that result.
pub proof fn earlier_follows_without(paper: Paper, steps: [Step], count: Int, avoided: Str) {
  require is_chain(paper, steps), 0 <= count <= steps.size, not lists(steps[..count], avoided)

  claim every name: Text {
    if lists(steps[..count], name) { follows_without(paper, name, avoided) }
  }
}

// A result's first step can't have used it, so that step is an assumption or a valid proof.
pub proof fn established_means(paper: Paper, steps: [Step], goal: Str) {
  require is_full_chain(paper, steps)

  claim lists(steps, goal)
    == (is_assumed(paper, goal) or any argument in paper.proofs {
      argument.proves.name == goal and is_valid(paper, argument)
    })

  claim every name: Text {
    if follows_without(paper, name, goal) { lists(steps, name) }
  }

  claim if not lists(steps, goal) {
    every name: Text {
      if lists(steps, name) { follows_without(paper, name, goal) }
    }
  }

  lists_every_chain(paper, steps)
  spec first = steps.find_where(step => step.name == goal) else steps.size
  earlier_follows_without(paper, steps, first, goal)
}

proof fn keeps_start_of_chain(
  before: Paper,
  after: Paper,
  changed: Version,
  chain: [Step],
  steps: [Step],
  count: Int,
) {
  require differ_only_in(before, after, changed.name),
    reads_as(before, changed),
    reads_as(after, changed)
  require is_chain(before, chain), is_full_chain(after, steps), lists(steps, changed.name)
  require 0 <= count <= chain.size

  claim every at in 0..count { lists(steps, chain[at].name) }

  if count > 0 {
    keeps_start_of_chain(before, after, changed, chain, steps, count - 1)
  }
}

// Chains that avoid a result can be joined, to make one that has all of a proof's premises.
proof fn premises_share_a_chain(paper: Paper, premises: [Version], avoided: Str) {
  require every premise in premises { follows_without(paper, premise.name, avoided) }

  claim any chain: Chain {
    avoids(paper, chain.steps, avoided)
      and every premise in premises { lists(chain.steps, premise.name) }
  }

  if premises.last() is some(last) {
    earlier = premises[..premises.size - 1]
    premises_share_a_chain(paper, earlier, avoided)
    prove every first: Chain {
      every second: Chain {
        if avoids(paper, first.steps, avoided)
            and avoids(paper, second.steps, avoided)
            and lists(second.steps, last.name)
            and every premise in earlier { lists(first.steps, premise.name) } {
          any chain: Chain {
            avoids(paper, chain.steps, avoided)
              and every premise in premises { lists(chain.steps, premise.name) }
          }
        }
      }
    } by {
      chains_join(paper, first.steps, second.steps)
      spec joined = Chain { steps: first.steps + second.steps }
      prove avoids(paper, joined.steps, avoided)
      prove every premise in premises { lists(joined.steps, premise.name) }
    }
  } else {
    spec empty = Chain { steps: [] }
    prove avoids(paper, empty.steps, avoided)
  }
}

spec fn avoids(paper: Paper, steps: [Step], avoided: Str) -> Bool {
  is_chain(paper, steps) and not lists(steps, avoided)
}

proof fn chains_join(paper: Paper, first: [Step], second: [Step]) {
  require is_chain(paper, first), is_chain(paper, second)

  claim is_chain(paper, first + second)

  if second.size > 0 { chains_join(paper, first, second[..second.size - 1]) }
}

pub proof fn proof_follows_without(paper: Paper, position: Size, avoided: Str) {
  require paper.proofs.get(position) is some(argument)
    and is_up_to_date(paper, argument)
    and argument.proves.name != avoided
    and every premise in argument.premises { follows_without(paper, premise.name, avoided) }

  claim follows_without(paper, paper.proofs[position].proves.name, avoided)

  argument = paper.proofs[position]
  premises_share_a_chain(paper, argument.premises, avoided)
  prove every chain: Chain {
    if avoids(paper, chain.steps, avoided)
        and every premise in argument.premises { lists(chain.steps, premise.name) } {
      follows_without(paper, argument.proves.name, avoided)
    }
  } by {
    spec longer = Chain {
      steps: chain.steps + [Step { name: argument.proves.name, basis: :proved_by(position) }],
    }

    prove avoids(paper, longer.steps, avoided) and lists(longer.steps, argument.proves.name)
  }
}

pub proof fn assumption_follows_without(paper: Paper, name: Text, avoided: Str) {
  require is_assumed(paper, name), name != avoided

  claim follows_without(paper, name, avoided)

  spec chain = Chain { steps: [Step { name, basis: :assumption }] }
  prove avoids(paper, chain.steps, avoided) and lists(chain.steps, name)
}
