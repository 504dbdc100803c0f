// What the claims mean by a tangle, and by one result leading to another.
part of tangles

// A current proof of `name` uses `premise`.
pub spec fn leans_on(paper: Paper, name: Str, premise: Str) -> Bool {
  any argument in paper.proofs {
    argument.proves.name == name
      and is_up_to_date(paper, argument)
      and has_premise(argument, premise)
  }
}

pub spec data Route { names: List<Text> }

// Each of these results leans on the next.
pub spec fn is_route(paper: Paper, names: [Text], from: Str, to: Str) -> Bool {
  names.size > 0
    and names[0] == from
    and names[names.size - 1] == to
    and every at in 1..names.size { leans_on(paper, names[at - 1], names[at]) }
}

pub spec fn leads_to(paper: Paper, leaving_out: Set<Text>, from: Str, to: Str) -> Bool {
  opaque
  any route: Route {
    is_route(paper, route.names, from, to)
      and every name in route.names { not leaving_out.has(name) }
  }
}

pub spec fn is_on_circle(paper: Paper, leaving_out: Set<Text>, name: Str) -> Bool {
  not leaving_out.has(name) and any premise: Text {
    leans_on(paper, name, premise) and leads_to(paper, leaving_out, premise, name)
  }
}

pub spec fn is_tangle(paper: Paper, leaving_out: Set<Text>, tangle: Tangle) -> Bool {
  (every member in tangle.members {
    not leaving_out.has(member) and paper.statements.has(member) and every name: Text {
      tangle.members.has(name)
        == (leads_to(paper, leaving_out, member, name)
          and leads_to(paper, leaving_out, name, member))
    }
  })
    and every position: Size {
      tangle.proofs.has(position)
        == (paper.proofs.get(position) is some(argument)
          and is_up_to_date(paper, argument)
          and tangle.members.has(argument.proves.name))
    }
}
