// What the claims mean by a graph's components.
part of components

pub spec fn is_graph(edges: [List<Size>]) -> Bool {
  every targets in edges {
    every target in targets { target < edges.size }
  }
}

// Nodes that share a number lead to each other. No edge leads to a greater number, so no circle
// leaves a component.
pub spec fn are_components(edges: [List<Size>], numbers: [Size]) -> Bool {
  numbers.size == edges.size
    and (every one in 0..edges.size {
      every other in 0..edges.size {
        if numbers[one] == numbers[other] { reaches(edges, one, other) }
      }
    })
    and every node, targets in edges {
      every target in targets {
        numbers.get(target) is some(number) and number <= numbers[node]
      }
    }
}

pub spec data Path { nodes: List<Int> }

pub spec fn has_edge(edges: [List<Size>], from: Int, to: Int) -> Bool {
  edges.get(from) is some(targets) and any target in targets { target == to }
}

pub spec fn is_path(edges: [List<Size>], nodes: [Int], from: Int, to: Int) -> Bool {
  nodes.size > 0
    and nodes[0] == from
    and nodes[nodes.size - 1] == to
    and every at in 1..nodes.size { has_edge(edges, nodes[at - 1], nodes[at]) }
}

pub spec fn reaches(edges: [List<Size>], from: Int, to: Int) -> Bool {
  opaque
  any path: Path { is_path(edges, path.nodes, from, to) }
}
