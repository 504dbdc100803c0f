// Why the components of the numbered graph are the paper's tangles.
part of tangles

// The current proofs among the first `count`, by the result that they prove.
spec fn is_index(
  paper: Paper,
  leaving_out: Set<Text>,
  proofs_of: Map<Text, List<Size>>,
  count: Int,
) -> Bool {
  (every name, positions in proofs_of {
    not leaving_out.has(name) and paper.statements.has(name) and every position in positions {
      paper.proofs.get(position) is some(argument)
        and argument.proves.name == name
        and is_up_to_date(paper, argument)
    }
  })
    and every position, argument in paper.proofs {
      if position < count
          and is_up_to_date(paper, argument)
          and not leaving_out.has(argument.proves.name) {
        proofs_of.get(argument.proves.name) is some(positions) and positions.has(position)
      }
    }
}

spec fn are_targets(
  paper: Paper,
  proofs_of: Map<Text, List<Size>>,
  positions: [Size],
  targets: [Size],
) -> Bool {
  (every target in targets { target < proofs_of.size }) and every node in 0..proofs_of.size {
    targets.has(node) == any position in positions {
      paper.proofs.get(position) is some(argument) and has_premise(argument, proofs_of.key_at(node))
    }
  }
}

// The tangle has the nodes with this number among the first `count`, and their proofs.
spec fn is_gathered(
  proofs_of: Map<Text, List<Size>>,
  numbers: [Size],
  number: Int,
  tangle: Tangle,
  count: Int,
) -> Bool {
  (every name: Text {
    tangle.members.has(name)
      == (proofs_of.position(name) is some(node)
        and node < count
        and numbers.get(node) is some(own)
        and own == number)
  })
    and every position: Size {
      tangle.proofs.has(position)
        == any name, positions in proofs_of { tangle.members.has(name) and positions.has(position) }
    }
}

spec fn is_graph_of(
  paper: Paper,
  leaving_out: Set<Text>,
  proofs_of: Map<Text, List<Size>>,
  edges: [List<Size>],
) -> Bool {
  is_index(paper, leaving_out, proofs_of, paper.proofs.size)
    and edges.size == proofs_of.size
    and components.is_graph(edges)
    and every from in 0..edges.size {
      every to in 0..edges.size {
        has_edge(edges, from, to) == leans_on(paper, proofs_of.key_at(from), proofs_of.key_at(to))
      }
    }
}

proof fn path_is_route(
  paper: Paper,
  leaving_out: Set<Text>,
  proofs_of: Map<Text, List<Size>>,
  edges: [List<Size>],
  from: Int,
  to: Int,
) {
  require is_graph_of(paper, leaving_out, proofs_of, edges),
    0 <= from < edges.size,
    0 <= to < edges.size

  claim if reaches(edges, from, to) {
    leads_to(paper, leaving_out, proofs_of.key_at(from), proofs_of.key_at(to))
  }

  prove every path: components.Path {
    if is_path(edges, path.nodes, from, to) {
      leads_to(paper, leaving_out, proofs_of.key_at(from), proofs_of.key_at(to))
    }
  } by {
    spec route = Route { names: path.nodes.map(node => name_of(proofs_of, node)) }
    prove is_route(paper, route.names, proofs_of.key_at(from), proofs_of.key_at(to))
    prove every name in route.names { not leaving_out.has(name) }
  }
}

spec fn name_of(proofs_of: Map<Text, List<Size>>, node: Int) -> Text {
  entry = proofs_of.entry_list().get(node) else return ""
  entry.key
}

// A result that has no current proof has no node. It leads nowhere, so it counts as lowest.
spec fn number_of(proofs_of: Map<Text, List<Size>>, numbers: [Size], name: Text) -> Int {
  node = proofs_of.position(name) else return -1
  number = numbers.get(node) else return -1
  number
}

proof fn routes_descend(
  paper: Paper,
  leaving_out: Set<Text>,
  proofs_of: Map<Text, List<Size>>,
  edges: [List<Size>],
  numbers: [Size],
  from: Text,
  to: Text,
) {
  require is_graph_of(paper, leaving_out, proofs_of, edges), are_components(edges, numbers)

  claim if leads_to(paper, leaving_out, from, to) {
    number_of(proofs_of, numbers, to) <= number_of(proofs_of, numbers, from)
  }

  prove every name: Text {
    every premise: Text {
      if leans_on(paper, name, premise) and not leaving_out.has(name) {
        number_of(proofs_of, numbers, premise) <= number_of(proofs_of, numbers, name)
      }
    }
  }

  prove every route: Route {
    if is_route(paper, route.names, from, to)
        and every name in route.names { not leaving_out.has(name) } {
      number_of(proofs_of, numbers, to) <= number_of(proofs_of, numbers, from)
    }
  } by {
    prove every at in 0..route.names.size {
      number_of(proofs_of, numbers, route.names[at]) <= number_of(proofs_of, numbers, from)
    }
  }
}

proof fn components_are_tangles(
  paper: Paper,
  leaving_out: Set<Text>,
  proofs_of: Map<Text, List<Size>>,
  edges: [List<Size>],
  numbers: [Size],
) {
  require is_graph_of(paper, leaving_out, proofs_of, edges), are_components(edges, numbers)

  claim every number: Size {
    every tangle: Tangle {
      if is_gathered(proofs_of, numbers, number, tangle, numbers.size) {
        is_tangle(paper, leaving_out, tangle)
      }
    }
  } by {
    prove every member in tangle.members {
      every name: Text {
        tangle.members.has(name)
          == (leads_to(paper, leaving_out, member, name)
            and leads_to(paper, leaving_out, name, member))
      }
    } by {
      routes_descend(paper, leaving_out, proofs_of, edges, numbers, member, name)
      routes_descend(paper, leaving_out, proofs_of, edges, numbers, name, member)
      if proofs_of.position(member) is some(one) and proofs_of.position(name) is some(other) {
        path_is_route(paper, leaving_out, proofs_of, edges, one, other)
        path_is_route(paper, leaving_out, proofs_of, edges, other, one)
      }
    }
  }

  claim every name: Text {
    if is_on_circle(paper, leaving_out, name) {
      proofs_of.position(name) is some(node)
        and any target in edges[node] { numbers[target] == numbers[node] }
    }
  } by {
    prove proofs_of.has(name)
    prove every premise: Text {
      if leans_on(paper, name, premise) and leads_to(paper, leaving_out, premise, name) {
        proofs_of.position(name) is some(node)
          and proofs_of.position(premise) is some(target)
          and has_edge(edges, node, target)
          and numbers[target] == numbers[node]
      }
    } by {
      routes_descend(paper, leaving_out, proofs_of, edges, numbers, premise, name)
    }
  }
}

// A route from one of a member's premises back to it stays in the tangle.
pub proof fn circle_stays_inside(
  paper: Paper,
  leaving_out: Set<Text>,
  tangle: Tangle,
  member: Text,
  names: [Text],
) {
  require is_tangle(paper, leaving_out, tangle), tangle.members.has(member), names.size > 0
  require leans_on(paper, member, names[0]), is_route(paper, names, names[0], member)
  require every name in names { not leaving_out.has(name) }

  claim every at in 0..names.size { tangle.members.has(names[at]) } by {
    spec there = Route { names: [member] + names[..at + 1] }
    spec back = Route { names: names[at..] }
    prove is_route(paper, there.names, member, names[at])
      and is_route(paper, back.names, names[at], member)
    prove leads_to(paper, leaving_out, member, names[at])
      and leads_to(paper, leaving_out, names[at], member)
  }
}
