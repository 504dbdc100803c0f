// Decides whether each of a paper's proofs counts, and if not, why.
import ./chains { Step }
import ./circles { Circularity }
import ./paper { Paper, Proof, Version }

part specs/review

// Every verdict but `valid` suspends the proof. Nothing stores a verdict, so a suspension ends as
// soon as its cause does.
pub type Verdict =
  | valid
  | stale(outdated: List<Version>)
  | circular(Circularity)
  | waiting(lacking: List<Text>)

// There's a verdict for each of the paper's proofs, in the same order.
pub data Review { reading_order: List<Step>, verdicts: List<Verdict> }

pub fn Review.of(paper: Paper) -> Review {
  claim result.reading_order == chains.reading_order(paper)
  claim result.verdicts.size == paper.proofs.size
  claim every position, argument in paper.proofs {
    is_fair(paper, result.reading_order, argument, result.verdicts[position])
  }

  // A proof is never called valid if it needs its own result, and never suspended if it's current
  // and can do without it. Every checkmark is for an assumption, or has a proof that's called
  // valid.
  claim every position, argument in paper.proofs {
    (result.verdicts[position] is :valid) == chains.is_valid(paper, argument)
  }

  claim every name: Text {
    chains.lists(result.reading_order, name)
      == (chains.is_assumed(paper, name) or any position, argument in paper.proofs {
        argument.proves.name == name and result.verdicts[position] is :valid
      })
  }

  reading_order = chains.reading_order(paper)
  established = chains.names(reading_order)
  circular = circles.find(paper, reading_order)
  var verdicts = List<Verdict>()
  for position, argument in paper.proofs {
    invariant verdicts.size == position
    invariant every done, verdict in verdicts {
      is_fair(paper, reading_order, paper.proofs[done], verdict)
    }

    verdict = judge(paper, argument, established, circular.get(position))
    verdicts.push(verdict)
  }

  prove every position, argument in paper.proofs {
    (verdicts[position] is :valid) == chains.is_valid(paper, argument)
  } by {
    circles.valid_means(paper, reading_order, argument)
  }

  prove every name: Text {
    chains.lists(reading_order, name)
      == (chains.is_assumed(paper, name) or any argument in paper.proofs {
        argument.proves.name == name and chains.is_valid(paper, argument)
      })
  } by {
    chains.established_means(paper, reading_order, name)
  }

  Review { reading_order, verdicts }
}

fn judge(
  paper: Paper,
  argument: Proof,
  established: Set<Text>,
  circularity: read Circularity?,
) -> Verdict {
  claim (result is :stale(_)) == not chains.is_up_to_date(paper, argument)
  claim (result is :circular(_))
    == (chains.is_up_to_date(paper, argument) and circularity is not none)
  claim if result is :circular(found) { circularity == found }
  claim if result is :valid | :waiting(_) {
    (result is :valid) == every premise in argument.premises { established.has(premise.name) }
  }

  claim if result is :stale(outdated) { are_outdated(paper, argument, outdated) }
  claim if result is :waiting(lacking) {
    every name: Text {
      lacking.has(name) == (chains.has_premise(argument, name) and not established.has(name))
    }
  }

  if not paper.is_current(argument) { return :stale(outdated_versions(paper, argument)) }
  if circularity is some(found) { return :circular(found) }
  lacking = argument.premise_names().filter(name => not established.has(name))
  if lacking.is_empty() { :valid } else { :waiting(lacking) }
}

fn outdated_versions(paper: Paper, argument: Proof) -> List<Version> {
  claim are_outdated(paper, argument, result)

  var versions = argument.premises.filter(premise => premise != argument.proves)
  versions.insert(0, argument.proves)
  versions.filter(version => not paper.has_version(version))
}
