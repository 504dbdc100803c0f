// What the claims mean by a fair verdict.
part of review

// At most one kind of verdict is fair to a proof, so this says exactly which it gets.
pub spec fn is_fair(paper: Paper, steps: [Step], argument: Proof, verdict: Verdict) -> Bool {
  is_current = chains.is_up_to_date(paper, argument)
  is_supported = every premise in argument.premises { chains.lists(steps, premise.name) }
  is_circular = circles.is_circular(paper, argument)
  match verdict {
    :valid =>
      is_current and is_supported and not is_circular and chains.lists(steps, argument.proves.name)
    :stale(outdated) => not is_current and are_outdated(paper, argument, outdated)
    :circular(found) =>
      is_circular and circles.are_leading_back(paper, argument, found.leading_back)
    :waiting(lacking) =>
      is_current and not is_supported and not is_circular and are_lacking(steps, argument, lacking)
  }
}

// Just the wordings that the proof was written for, and that have changed since.
pub spec fn are_outdated(paper: Paper, argument: Proof, versions: [Version]) -> Bool {
  every version: Version {
    versions.has(version)
      == ((version == argument.proves or argument.premises.has(version))
        and not chains.reads_as(paper, version))
  }
}

// Just the results that the proof uses, and that aren't established.
pub spec fn are_lacking(steps: [Step], argument: Proof, names: [Text]) -> Bool {
  every name: Text {
    names.has(name) == (chains.has_premise(argument, name) and not chains.lists(steps, name))
  }
}
