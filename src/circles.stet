// Finds the circular proofs. A current proof is circular if one of its premises isn't established
// without the result that it proves, and leads back to that result through others that aren't
// either.
import ./chains { Step }
import ./paper { Paper }
import ./tangles { Tangle }

// What makes one proof circular. The proofs of one circular argument have the same `circle`, which
// is the name of a result in it.
pub data Circularity { circle: Text, leading_back: List<Text> }

// The keys are the positions of the circular proofs. `steps` is the paper's reading order.
pub fn find(paper: Paper, steps: [Step]) -> Map<Size, Circularity> {
  var found = Map<Size, Circularity>()
  established = chains.names(steps)
  for tangle in tangles.find(paper, leaving_out: established) {
    circle = tangle.members.key_at(0)
    for position in tangle.proofs {
      note_if_circular(edit found, paper, position, tangle, circle)
    }
  }

  // An established result can have a circular proof beside its sound one. To tell, see what stands
  // without that result. Only its own tangle matters, which keeps each of these searches small.
  var ranks = Map<Text, Int>()
  for rank, step in steps { ranks[step.name] = rank }
  for tangle in tangles.find(paper, leaving_out: Set()) {
    section = excerpt(paper, tangle, established)
    for name, suspects in forward_references(paper, tangle, ranks) {
      dependents = tangle_resting_on(section, name) else continue
      for position in suspects {
        note_if_circular(edit found, paper, position, dependents, name)
      }
    }
  }

  found
}

fn note_if_circular(
  edit found: Map<Size, Circularity>,
  paper: Paper,
  position: Size,
  tangle: Tangle,
  circle: Str,
) {
  leading_back = paper.proofs[position].premise_names().filter(name => tangle.members.has(name))
  if not leading_back.is_empty() { found[position] = Circularity { circle, leading_back } }
}

// For each established result in the tangle, its proofs that use a member which doesn't come
// earlier in the reading order. No other proof of it can be circular.
fn forward_references(
  paper: Paper,
  tangle: Tangle,
  ranks: Map<Text, Int>,
) -> Map<Text, List<Size>> {
  suspects = tangle.proofs.filter(position => {
    argument = paper.proofs[position]
    rank = ranks.get(argument.proves.name) else return false
    argument.premises.any(premise => {
      is_earlier = ranks.get(premise.name) is some(other) and other < rank
      tangle.members.has(premise.name) and not is_earlier
    })
  })

  suspects.group_by(position => copy paper.proofs[position].proves.name)
}

// The tangle as a paper of its own, which assumes the established results that it uses from
// outside.
fn excerpt(paper: Paper, tangle: Tangle, established: Set<Text>) -> Paper {
  var section = Paper {}
  for name in tangle.members { section.statements[name] = paper.statements[name] }
  for position in tangle.proofs {
    section.proofs.push(paper.proofs[position])
    for premise in paper.proofs[position].premises {
      if tangle.members.has(premise.name) { continue }
      section.statements[premise.name] = if established.has(premise.name) {
        :assumed(premise.wording)
      } else {
        :stated(premise.wording)
      }
    }
  }

  section
}

// The tangle that `name` is in, among the results that aren't established without it.
fn tangle_resting_on(paper: Paper, name: Str) -> Tangle? {
  var rest = copy paper
  rest.statements.swap_remove(name)
  independent = chains.names(chains.reading_order(rest))
  for tangle in tangles.find(paper, leaving_out: independent) {
    if tangle.members.has(name) { return tangle }
  }

  none
}
