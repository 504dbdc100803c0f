// Why searching the tangles finds just the circular proofs.
part of circles

spec fn keeps(before: Map<Size, Circularity>, after: Map<Size, Circularity>) -> Bool {
  every position, _ in before { after.has(position) }
}

spec fn are_names(steps: [Step], names: Set<Text>) -> Bool {
  every name: Text { names.has(name) == lists(steps, name) }
}

spec fn are_ranks(steps: [Step], ranks: Map<Text, Int>) -> Bool {
  (every step in steps { ranks.has(step.name) })
    and every name, rank in ranks { steps.get(rank) is some(step) and step.name == name }
}

spec fn is_for_listed(paper: Paper, steps: [Step], position: Int) -> Bool {
  paper.proofs.get(position) is some(argument) and lists(steps, argument.proves.name)
}

// This proof is current, and the tangle has just those of its premises that lead back.
spec fn tells(paper: Paper, tangle: Tangle, position: Int) -> Bool {
  paper.proofs.get(position) is some(argument)
    and is_up_to_date(paper, argument)
    and every premise in argument.premises {
      tangle.members.has(premise.name) == leads_back(paper, premise.name, argument.proves.name)
    }
}

spec fn are_independent(paper: Paper, names: Set<Text>, goal: Str) -> Bool {
  every name: Text { names.has(name) == follows_without(paper, name, goal) }
}

proof fn leading_back_avoids(paper: Paper, independent: Set<Text>, goal: Str) {
  require are_independent(paper, independent, goal)

  claim not independent.has(goal)
  claim every name: Text {
    leads_back(paper, name, goal) == leads_to(paper, independent, name, goal)
  }
}

proof fn members_lead_back(paper: Paper, independent: Set<Text>, tangle: Tangle, goal: Text) {
  require are_independent(paper, independent, goal),
    is_tangle(paper, independent, tangle),
    tangle.members.has(goal)

  claim every premise: Text {
    if leans_on(paper, goal, premise) {
      tangle.members.has(premise) == leads_back(paper, premise, goal)
    }
  } by {
    leading_back_avoids(paper, independent, goal)
    spec route = Route { names: [goal, premise] }
    prove is_route(paper, route.names, goal, premise)
  }
}

proof fn unestablished_tangle_tells(
  paper: Paper,
  steps: [Step],
  established: Set<Text>,
  tangle: Tangle,
) {
  require is_full_chain(paper, steps),
    are_names(steps, established),
    is_tangle(paper, established, tangle)

  claim every position in tangle.proofs { tells(paper, tangle, position) } by {
    goal = paper.proofs[position].proves.name
    chains.established_means(paper, steps, goal)
    members_lead_back(paper, established, tangle, goal)
  }
}

proof fn unestablished_circles_are_in_tangles(paper: Paper, steps: [Step], established: Set<Text>) {
  require is_full_chain(paper, steps), are_names(steps, established)

  claim every argument in paper.proofs {
    if is_circular(paper, argument) and not lists(steps, argument.proves.name) {
      tangles.is_on_circle(paper, established, argument.proves.name)
    }
  } by {
    chains.established_means(paper, steps, argument.proves.name)
    leading_back_avoids(paper, established, argument.proves.name)
  }
}

proof fn circles_are_in_tangles(paper: Paper) {
  claim every argument in paper.proofs {
    if is_circular(paper, argument) { tangles.is_on_circle(paper, Set(), argument.proves.name) }
  } by {
    prove every name: Text {
      if leads_back(paper, name, argument.proves.name) {
        leads_to(paper, Set(), name, argument.proves.name)
      }
    }
  }
}

pub proof fn removal_leaves_independent(paper: Paper, rest: Paper, order: [Step], goal: Str) {
  require chains.differ_only_in(paper, rest, goal),
    not rest.statements.has(goal),
    is_full_chain(rest, order)

  claim every name: Text { lists(order, name) == follows_without(paper, name, goal) }

  chains.same_without_changed(paper, rest, goal)
  chains.established_means(rest, order, goal)
}

// A result that's established, but not without `goal`, leads back to it.
proof fn dependents_lead_back(paper: Paper, steps: [Step], goal: Text) {
  require is_chain(paper, steps)

  claim every step in steps {
    follows_without(paper, step.name, goal) or leads_back(paper, step.name, goal)
  }

  if steps.last() is some(last) {
    dependents_lead_back(paper, steps[..steps.size - 1], goal)
    if last.name == goal {
      spec route = Route { names: [goal] }
      prove is_route(paper, route.names, goal, goal)
    } else if last.basis is :proved_by(position) {
      if paper.proofs[position].premises.first_where(
        premise => not follows_without(paper, premise.name, goal)
      ) is some(needy) {
        if not follows_without(paper, last.name, goal) {
          leads_back_through(paper, last.name, needy.name, goal)
        }
      } else {
        chains.proof_follows_without(paper, position, goal)
      }
    } else {
      chains.assumption_follows_without(paper, last.name, goal)
    }
  }
}

proof fn leads_back_through(paper: Paper, name: Text, premise: Text, goal: Text) {
  require leans_on(paper, name, premise),
    leads_back(paper, premise, goal),
    not follows_without(paper, name, goal)

  claim leads_back(paper, name, goal)

  prove every route: Route {
    if is_route(paper, route.names, premise, goal)
        and every other in route.names { not follows_without(paper, other, goal) } {
      leads_back(paper, name, goal)
    }
  } by {
    spec longer = Route { names: [name] + route.names }
    prove is_route(paper, longer.names, name, goal)
  }
}

// One of the whole paper's tangles.
spec fn is_setting(paper: Paper, steps: [Step], established: Set<Text>, tangle: Tangle) -> Bool {
  is_full_chain(paper, steps) and are_names(steps, established) and is_tangle(paper, Set(), tangle)
}

// What a member uses can only lead back to a member from inside the tangle.
proof fn outsiders_never_lead_back(
  paper: Paper,
  tangle: Tangle,
  member: Text,
  premise: Text,
  goal: Text,
) {
  require is_tangle(paper, Set(), tangle), tangle.members.has(member), tangle.members.has(goal)
  require leans_on(paper, member, premise)

  claim if leads_back(paper, premise, goal) { tangle.members.has(premise) }

  prove leads_to(paper, Set(), goal, member)
  prove every there: Route {
    if is_route(paper, there.names, goal, member) { leads_to(paper, Set(), goal, premise) }
  } by {
    spec longer = Route { names: there.names + [premise] }
    prove is_route(paper, longer.names, goal, premise)
  }

  prove if leads_back(paper, premise, goal) { leads_to(paper, Set(), premise, goal) }
}

spec fn is_suspect(tangle: Tangle, ranks: Map<Text, Int>, argument: Proof) -> Bool {
  ranks.get(argument.proves.name) is some(rank) and any premise in argument.premises {
    tangle.members.has(premise.name)
      and not (ranks.get(premise.name) is some(other) and other < rank)
  }
}

proof fn only_suspects_are_circular(
  paper: Paper,
  steps: [Step],
  established: Set<Text>,
  tangle: Tangle,
  ranks: Map<Text, Int>,
) {
  require is_setting(paper, steps, established, tangle),
    chains.has_no_repeats(steps),
    are_ranks(steps, ranks)

  claim every position in tangle.proofs {
    if is_for_listed(paper, steps, position) and is_circular(paper, paper.proofs[position]) {
      is_suspect(tangle, ranks, paper.proofs[position])
    }
  } by {
    goal = paper.proofs[position].proves.name
    chains.earlier_follows_without(paper, steps, ranks[goal], goal)
    prove every premise in paper.proofs[position].premises {
      if leads_back(paper, premise.name, goal) {
        tangle.members.has(premise.name) and not follows_without(paper, premise.name, goal)
      }
    } by {
      outsiders_never_lead_back(paper, tangle, goal, premise.name, goal)
    }
  }
}

// The members read as in the paper. Another result has its words too, and is assumed if it's
// established.
spec fn has_statements(
  paper: Paper,
  tangle: Tangle,
  established: Set<Text>,
  isolated: Paper,
) -> Bool {
  (every name in tangle.members { isolated.statements.has(name) })
    and every name, statement in isolated.statements {
      if tangle.members.has(name) {
        paper.statements.get(name) == statement
      } else {
        match statement {
          :assumed(wording) =>
            established.has(name) and chains.reads_as(paper, Version { name, wording })
          :stated(wording) =>
            not established.has(name) and chains.reads_as(paper, Version { name, wording })
          :disputed(_) => false
        }
      }
    }
}

spec fn has_proofs(paper: Paper, tangle: Tangle, isolated: Paper) -> Bool {
  every at, argument in isolated.proofs {
    tangle.proofs.get(at) is some(position) and paper.proofs.get(position) == argument
  }
}

spec fn is_isolated(paper: Paper, tangle: Tangle, established: Set<Text>, isolated: Paper) -> Bool {
  has_statements(paper, tangle, established, isolated)
    and isolated.proofs.size == tangle.proofs.size
    and has_proofs(paper, tangle, isolated)
    and every argument in isolated.proofs {
      every premise in argument.premises { isolated.statements.has(premise.name) }
    }
}

// What the other lemmas need to know of an isolated tangle.
spec fn mirrors(paper: Paper, members: Set<Text>, established: Set<Text>, isolated: Paper) -> Bool {
  (every argument in isolated.proofs {
    paper.proofs.has(argument)
      and members.has(argument.proves.name)
      and is_up_to_date(paper, argument)
      and is_up_to_date(isolated, argument)
  })
    and (every argument in paper.proofs {
      if members.has(argument.proves.name) and is_up_to_date(paper, argument) {
        isolated.proofs.has(argument)
      }
    })
    and (every name in members {
      chains.is_assumed(isolated, name) == chains.is_assumed(paper, name)
    })
    and every argument in isolated.proofs {
      every premise in argument.premises {
        members.has(premise.name)
          or chains.is_assumed(isolated, premise.name) == established.has(premise.name)
      }
    }
}

proof fn isolated_mirrors(paper: Paper, tangle: Tangle, established: Set<Text>, isolated: Paper) {
  require is_tangle(paper, Set(), tangle), is_isolated(paper, tangle, established, isolated)

  claim mirrors(paper, tangle.members, established, isolated)
}

// A member that has a chain without `goal` in the isolated tangle has one in the paper.
proof fn isolated_chain_holds(
  paper: Paper,
  members: Set<Text>,
  established: Set<Text>,
  isolated: Paper,
  goal: Text,
  chain: [Step],
) {
  require mirrors(paper, members, established, isolated),
    is_chain(isolated, chain),
    not lists(chain, goal)
  require every argument in isolated.proofs {
    every premise in argument.premises {
      if not members.has(premise.name) and established.has(premise.name) {
        follows_without(paper, premise.name, goal)
      }
    }
  }

  claim every step in chain {
    if members.has(step.name) { follows_without(paper, step.name, goal) }
  }

  if chain.last() is some(last) {
    isolated_chain_holds(paper, members, established, isolated, goal, chain[..chain.size - 1])
    if members.has(last.name) {
      if last.basis is :proved_by(at) {
        argument = isolated.proofs[at]

        if paper.proofs.find(argument) is some(position) {
          chains.proof_follows_without(paper, position, goal)
        }
      } else {
        chains.assumption_follows_without(paper, last.name, goal)
      }
    }
  }
}

// And the other way round.
proof fn paper_chain_holds(
  paper: Paper,
  members: Set<Text>,
  established: Set<Text>,
  isolated: Paper,
  goal: Text,
  chain: [Step],
) {
  require mirrors(paper, members, established, isolated),
    is_chain(paper, chain),
    not lists(chain, goal)
  require every step in chain { established.has(step.name) }

  claim every step in chain {
    if members.has(step.name) { follows_without(isolated, step.name, goal) }
  }

  if chain.last() is some(last) {
    paper_chain_holds(paper, members, established, isolated, goal, chain[..chain.size - 1])
    if members.has(last.name) {
      if last.basis is :proved_by(position) {
        argument = paper.proofs[position]
        prove every premise in argument.premises {
          follows_without(isolated, premise.name, goal)
        } by {
          if not members.has(premise.name) {
            chains.assumption_follows_without(isolated, premise.name, goal)
          }
        }

        if isolated.proofs.find(argument) is some(at) {
          chains.proof_follows_without(isolated, at, goal)
        }
      }
    }
  }
}

proof fn same_members_are_independent(
  paper: Paper,
  steps: [Step],
  established: Set<Text>,
  tangle: Tangle,
  isolated: Paper,
  goal: Text,
) {
  require is_setting(paper, steps, established, tangle), tangle.members.has(goal)
  require mirrors(paper, tangle.members, established, isolated)

  claim every name in tangle.members {
    follows_without(isolated, name, goal) == follows_without(paper, name, goal)
  }

  dependents_lead_back(paper, steps, goal)
  prove every argument in isolated.proofs {
    every premise in argument.premises {
      if not tangle.members.has(premise.name) and established.has(premise.name) {
        follows_without(paper, premise.name, goal)
      }
    }
  } by {
    outsiders_never_lead_back(paper, tangle, argument.proves.name, premise.name, goal)
  }

  prove every chain: Chain {
    if is_chain(isolated, chain.steps) and not lists(chain.steps, goal) {
      every step in chain.steps {
        if tangle.members.has(step.name) { follows_without(paper, step.name, goal) }
      }
    }
  } by {
    if is_chain(isolated, chain.steps) and not lists(chain.steps, goal) {
      isolated_chain_holds(paper, tangle.members, established, isolated, goal, chain.steps)
    }
  }

  chains.lists_every_chain(paper, steps)
  prove every chain: Chain {
    if is_chain(paper, chain.steps) and not lists(chain.steps, goal) {
      every step in chain.steps {
        if tangle.members.has(step.name) { follows_without(isolated, step.name, goal) }
      }
    }
  } by {
    if is_chain(paper, chain.steps) and not lists(chain.steps, goal) {
      paper_chain_holds(paper, tangle.members, established, isolated, goal, chain.steps)
    }
  }
}

// A member's premise leads back to it in the isolated tangle exactly if it does in the paper.
proof fn isolated_tangle_tells(
  paper: Paper,
  steps: [Step],
  established: Set<Text>,
  tangle: Tangle,
  isolated: Paper,
  goal: Text,
) {
  require is_setting(paper, steps, established, tangle), tangle.members.has(goal)
  require is_isolated(paper, tangle, established, isolated)

  claim every premise: Text {
    if leans_on(paper, goal, premise) {
      leans_on(isolated, goal, premise)
        and leads_back(isolated, premise, goal) == leads_back(paper, premise, goal)
    }
  } by {
    isolated_mirrors(paper, tangle, established, isolated)
    same_members_are_independent(paper, steps, established, tangle, isolated, goal)
    same_routes(paper, tangle, isolated, goal, premise)
  }
}

proof fn same_routes(paper: Paper, tangle: Tangle, isolated: Paper, goal: Text, premise: Text) {
  require is_tangle(paper, Set(), tangle), tangle.members.has(goal), leans_on(paper, goal, premise)
  require every name: Text {
    every other: Text {
      leans_on(isolated, name, other) == (tangle.members.has(name) and leans_on(paper, name, other))
    }
  }

  require every name in tangle.members {
    follows_without(isolated, name, goal) == follows_without(paper, name, goal)
  }

  claim leads_back(isolated, premise, goal) == leads_back(paper, premise, goal)

  prove every route: Route {
    if is_route(isolated, route.names, premise, goal) {
      is_route(paper, route.names, premise, goal)
        and every name in route.names { tangle.members.has(name) }
    }
  }

  prove every route: Route {
    if is_route(paper, route.names, premise, goal) {
      is_route(isolated, route.names, premise, goal)
        and every name in route.names { tangle.members.has(name) }
    }
  } by {
    tangles.circle_stays_inside(paper, Set(), tangle, goal, route.names)
  }
}

pub proof fn valid_means(paper: Paper, steps: [Step], argument: Proof) {
  require is_full_chain(paper, steps)

  claim chains.is_valid(paper, argument)
    == (is_up_to_date(paper, argument)
      and not is_circular(paper, argument)
      and every premise in argument.premises { lists(steps, premise.name) })

  dependents_lead_back(paper, steps, argument.proves.name)
  chains.established_means(paper, steps, argument.proves.name)
}
