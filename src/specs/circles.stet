// What the claims mean by a circular proof.
part of circles

// Following current proofs from `name` leads to `goal`, and only through results that aren't
// established without `goal`.
pub spec fn leads_back(paper: Paper, name: Str, goal: Str) -> Bool {
  opaque
  any route: Route {
    is_route(paper, route.names, name, goal)
      and every other in route.names { not follows_without(paper, other, goal) }
  }
}

pub spec fn is_circular(paper: Paper, argument: Proof) -> Bool {
  is_up_to_date(paper, argument)
    and any premise in argument.premises { leads_back(paper, premise.name, argument.proves.name) }
}

// Just the premises that lead back to the proof's own result.
pub spec fn are_leading_back(paper: Paper, argument: Proof, names: [Text]) -> Bool {
  every name: Text {
    names.has(name)
      == (has_premise(argument, name) and leads_back(paper, name, argument.proves.name))
  }
}

pub spec fn are_right(paper: Paper, found: Map<Size, Circularity>) -> Bool {
  every position, circularity in found {
    paper.proofs.get(position) is some(argument)
      and is_circular(paper, argument)
      and are_leading_back(paper, argument, circularity.leading_back)
  }
}

pub spec fn is_noted(paper: Paper, found: Map<Size, Circularity>, position: Size) -> Bool {
  if paper.proofs.get(position) is some(argument) and is_circular(paper, argument) {
    found.has(position)
  }
}
