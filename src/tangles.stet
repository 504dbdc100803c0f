// Finds the groups of results whose current proofs all lead to each other.
import ./chains { has_premise, is_up_to_date }
import ./components { are_components, has_edge, is_path, reaches }
import ./paper { Paper }

part specs/tangles, proofs/tangles

// Results that all lead to each other, with the positions of their current proofs.
pub data Tangle { members: Set<Text> = Set(), proofs: List<Size> = [] }

// The strongly connected components of the graph in which a result points to what its current
// proofs use, apart from those that have no circle.
pub fn find(paper: Paper, leaving_out: Set<Text>) -> List<Tangle> {
  claim every tangle in result { is_tangle(paper, leaving_out, tangle) }
  claim every name: Text {
    if is_on_circle(paper, leaving_out, name) {
      any tangle in result { tangle.members.has(name) }
    }
  }

  proofs_of = proofs_by_result(paper, leaving_out)
  edges = dependencies(paper, proofs_of)
  numbers = components.find(edges)
  found = gather(proofs_of, numbers, with_circles(edges, numbers)).values()
  proof components_are_tangles(paper, leaving_out, proofs_of, edges, numbers)
  found
}

fn proofs_by_result(paper: Paper, leaving_out: Set<Text>) -> Map<Text, List<Size>> {
  claim is_index(paper, leaving_out, result, paper.proofs.size)

  var proofs_of = Map<Text, List<Size>>()
  for position, argument in paper.proofs {
    invariant is_index(paper, leaving_out, proofs_of, position)

    if not leaving_out.has(argument.proves.name) and paper.is_current(argument) {
      proofs_of.get_or_insert(argument.proves.name, []).push(position)
    }
  }

  proofs_of
}

// A result's node is its position in `proofs_of`.
fn dependencies(paper: Paper, proofs_of: Map<Text, List<Size>>) -> List<List<Size>> {
  claim result.size == proofs_of.size
  claim every node, targets in result {
    are_targets(paper, proofs_of, proofs_of.value_at(node), targets)
  }

  var edges = List<List<Size>>()
  for node in 0..proofs_of.size {
    edges.push(targets_of(paper, proofs_of, proofs_of.value_at(node)))
  }

  edges
}

fn targets_of(paper: Paper, proofs_of: Map<Text, List<Size>>, positions: [Size]) -> List<Size> {
  claim are_targets(paper, proofs_of, positions, result)

  var targets = List<Size>()
  for position in positions {
    spec earlier = targets
    for count, premise in paper.proofs[position].premises {
      invariant every node in 0..proofs_of.size {
        targets.has(node)
          == (earlier.has(node) or any used in paper.proofs[position].premises[..count] {
            used.name == proofs_of.key_at(node)
          })
      }

      if proofs_of.position(premise.name) is some(target) { targets.push(target) }
    }
  }

  targets
}

// The components that have an edge inside them.
fn with_circles(edges: [List<Size>], numbers: [Size]) -> Set<Size> {
  proved require are_components(edges, numbers)
  claim every node, targets in edges {
    if any target in targets { numbers[target] == numbers[node] } { result.has(numbers[node]) }
  }

  var found = Set<Size>()
  for node, targets in edges {
    if targets.any(target => numbers[target] == numbers[node]) { found.add(numbers[node]) }
  }

  found
}

fn gather(
  proofs_of: Map<Text, List<Size>>,
  numbers: [Size],
  wanted: Set<Size>,
) -> Map<Size, Tangle> {
  proved require numbers.size == proofs_of.size
  claim every number, tangle in result {
    is_gathered(proofs_of, numbers, number, tangle, numbers.size)
  }

  claim every number in numbers {
    if wanted.has(number) { result.has(number) }
  }

  var by_number = Map<Size, Tangle>()
  for node, number in numbers {
    invariant every other, tangle in by_number {
      wanted.has(other) and is_gathered(proofs_of, numbers, other, tangle, node)
    }

    invariant every other in numbers[..node] {
      if wanted.has(other) { by_number.has(other) }
    }

    if not wanted.has(number) { continue }
    edit tangle = by_number.get_or_insert(number, Tangle {})
    tangle.members.add(proofs_of.key_at(node))
    tangle.proofs.extend(proofs_of.value_at(node))
  }

  by_number
}
