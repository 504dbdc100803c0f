// Finds the circular proofs. A current proof is circular if one of its premises isn't established
// without the result that it proves, and leads back to that result through others that aren't
// either.
import ./chains {
  Chain, Step, follows_without, has_premise, is_chain, is_full_chain, is_up_to_date, lists,
}
import ./paper { Paper, Proof, Version }
import ./tangles { Route, Tangle, is_route, is_tangle, leads_to, leans_on }

part specs/circles, proofs/circles

// What makes one proof circular. The proofs of one circular argument have the same `circle`, which
// is the name of a result in it.
pub data Circularity { circle: Text, leading_back: List<Text> }

// The keys are the positions of the circular proofs. `steps` is the paper's reading order.
pub fn find(paper: Paper, steps: [Step]) -> Map<Size, Circularity> {
  proved require is_full_chain(paper, steps), chains.has_no_repeats(steps)
  claim are_right(paper, result)
  claim every position in 0..paper.proofs.size { is_noted(paper, result, position) }

  var found = Map<Size, Circularity>()
  established = chains.names(steps)
  note_unestablished(edit found, paper, steps, established)

  // An established result can have a circular proof beside its sound one. To tell, see what stands
  // without that result. Only its own tangle matters, which keeps each of these searches small.
  var ranks = Map<Text, Int>()
  for rank, step in steps { ranks[step.name] = rank }

  spec earlier = found

  // This time no result is left out, since these circles go through established ones.
  groups = tangles.find(paper, leaving_out: Set())
  for at, tangle in groups {
    invariant are_right(paper, found) and keeps(earlier, found)
    invariant every done in groups[..at] {
      every position in done.proofs {
        if is_for_listed(paper, steps, position) { is_noted(paper, found, position) }
      }
    }

    note_established(edit found, paper, steps, tangle, established, ranks)
  }

  proof circles_are_in_tangles(paper)
  found
}

// Doing without a result that isn't established loses nothing, so one search does for all of those.
fn note_unestablished(
  edit found: Map<Size, Circularity>,
  paper: Paper,
  _steps: [Step],
  established: Set<Text>,
) {
  proved require is_full_chain(paper, _steps),
    are_names(_steps, established),
    are_right(paper, found)
  claim are_right(paper, found)
  claim every position in 0..paper.proofs.size {
    is_for_listed(paper, _steps, position) or is_noted(paper, found, position)
  }

  groups = tangles.find(paper, leaving_out: established)
  for at, tangle in groups {
    invariant every done in groups[..at] {
      every position in done.proofs { is_noted(paper, found, position) }
    }

    proof unestablished_tangle_tells(paper, _steps, established, tangle)
    note_circular(edit found, paper, tangle.proofs, tangle, tangle.members.key_at(0))
  }

  proof unestablished_circles_are_in_tangles(paper, _steps, established)
}

fn note_established(
  edit found: Map<Size, Circularity>,
  paper: Paper,
  _steps: [Step],
  tangle: Tangle,
  established: Set<Text>,
  ranks: Map<Text, Int>,
) {
  proved require is_setting(paper, _steps, established, tangle)
  proved require chains.has_no_repeats(_steps), are_ranks(_steps, ranks), are_right(paper, found)
  claim are_right(paper, found) and keeps(old found, found)
  claim every position in tangle.proofs {
    if is_for_listed(paper, _steps, position) { is_noted(paper, found, position) }
  }

  isolated = isolate(paper, tangle, established)
  by_result = forward_references(paper, tangle, ranks)
  for name, suspects in by_result {
    invariant are_right(paper, found) and keeps(old found, found)
    invariant every done, positions in by_result {
      _rest.has(done) or every position in positions { is_noted(paper, found, position) }
    }

    resting = tangle_resting_on(isolated, name)
    proof isolated_tangle_tells(paper, _steps, established, tangle, isolated, name)
    dependents = resting else continue
    note_circular(edit found, paper, suspects, dependents, name)
  }

  proof only_suspects_are_circular(paper, _steps, established, tangle, ranks)
}

// Notes those of these proofs that use one of the tangle's members.
fn note_circular(
  edit found: Map<Size, Circularity>,
  paper: Paper,
  positions: [Size],
  tangle: Tangle,
  circle: Str,
) {
  proved require are_right(paper, found),
    every position in positions { tells(paper, tangle, position) }
  claim are_right(paper, found) and keeps(old found, found)
  claim every position in positions { is_noted(paper, found, position) }

  for at, position in positions {
    invariant are_right(paper, found) and keeps(old found, found)
    invariant every done in positions[..at] { is_noted(paper, found, done) }

    leading_back = paper.proofs[position].premise_names().filter(name => tangle.members.has(name))
    prove every name: Text {
      leading_back.has(name)
        == (has_premise(paper.proofs[position], name) and tangle.members.has(name))
    }

    if not leading_back.is_empty() { found[position] = Circularity { circle, leading_back } }
  }
}

// For each established result in the tangle, its proofs that use a member which doesn't come
// earlier in the reading order. No other proof of it can be circular.
fn forward_references(
  paper: Paper,
  tangle: Tangle,
  ranks: Map<Text, Int>,
) -> Map<Text, List<Size>> {
  proved require every position in tangle.proofs { position < paper.proofs.size }
  claim every name, positions in result {
    tangle.proofs.any(position => paper.proofs[position].proves.name == name)
      and every position in positions {
        tangle.proofs.has(position) and paper.proofs[position].proves.name == name
      }
  }

  claim every position in tangle.proofs {
    if is_suspect(tangle, ranks, paper.proofs[position]) {
      result.get(paper.proofs[position].proves.name) is some(positions) and positions.has(position)
    }
  }

  suspects = tangle.proofs.filter(position => {
    argument = paper.proofs[position]
    rank = ranks.get(argument.proves.name) else return false
    argument.premises.any(premise => {
      is_earlier = ranks.get(premise.name) is some(other) and other < rank
      tangle.members.has(premise.name) and not is_earlier
    })
  })

  suspects.group_by(position => copy paper.proofs[position].proves.name)
}

// The tangle as a paper of its own, which assumes the established results that it uses from
// outside.
fn isolate(paper: Paper, tangle: Tangle, established: Set<Text>) -> Paper {
  proved require every position in tangle.proofs {
    paper.proofs.get(position) is some(argument) and is_up_to_date(paper, argument)
  }

  claim is_isolated(paper, tangle, established, result)

  var isolated = Paper {}
  for name in tangle.members {
    invariant every other, statement in isolated.statements {
      tangle.members.has(other) and paper.statements.get(other) == statement
    }

    invariant every other in tangle.members { _rest.has(other) or isolated.statements.has(other) }

    isolated.statements[name] = paper.statements[name]
  }

  for at, position in tangle.proofs {
    invariant isolated.proofs.size == at and has_proofs(paper, tangle, isolated)
    invariant every argument in isolated.proofs {
      every premise in argument.premises { isolated.statements.has(premise.name) }
    }

    isolated.proofs.push(paper.proofs[position])
    spec earlier = isolated
    for count, premise in paper.proofs[position].premises {
      invariant has_statements(paper, tangle, established, isolated)
        and isolated.proofs == earlier.proofs
      invariant every done in paper.proofs[position].premises[..count] {
        isolated.statements.has(done.name)
      }

      if tangle.members.has(premise.name) { continue }
      isolated.statements[premise.name] = if established.has(premise.name) {
        :assumed(premise.wording)
      } else {
        :stated(premise.wording)
      }
    }
  }

  isolated
}

// The tangle that `name` is in, among the results that aren't established without it.
fn tangle_resting_on(paper: Paper, name: Str) -> Tangle? {
  claim every premise: Text {
    if leans_on(paper, name, premise) {
      (result is some(tangle) and tangle.members.has(premise)) == leads_back(paper, premise, name)
    }
  }

  var rest = copy paper
  rest.statements.swap_remove(name)
  order = chains.reading_order(rest)
  independent = chains.names(order)
  proof removal_leaves_independent(paper, rest, order, name)
  for tangle in tangles.find(paper, leaving_out: independent) {
    if tangle.members.has(name) {
      proof members_lead_back(paper, independent, tangle, name)
      return tangle
    }
  }

  none
}
