// What stays true throughout the search for components.
part of components

spec fn is_consistent(edges: [List<Size>], search: Search) -> Bool {
  is_graph(edges)
    and is_shaped(edges, search)
    and are_closed_right(edges, search)
    and are_linked(edges, search)
    and is_tracked_but_for(edges, search, -1)
}

// The same, in the middle of following an edge to `target`.
spec fn is_following(edges: [List<Size>], search: Search, target: Int) -> Bool {
  is_graph(edges)
    and is_shaped(edges, search)
    and are_closed_right(edges, search)
    and are_linked(edges, search)
    and is_tracked_but_for(edges, search, target)
    and 0 <= target < edges.size
    and every node in search.open { reaches(edges, node, target) }
}

spec fn forgets_nothing(before: Search, after: Search) -> Bool {
  every node, mark in before.marks {
    mark is :unseen or (after.marks.get(node) is some(now) and now is not :unseen)
  }
}

// The marks, the open nodes and the groups agree with each other.
spec fn is_shaped(edges: [List<Size>], search: Search) -> Bool {
  search.marks.size == edges.size
    and (every place, node in search.open {
      search.marks.get(node) is some(:open(at)) and at == place
    })
    and (every node, mark in search.marks {
      match mark {
        :unseen => true
        :open(place) => search.open.get(place) is some(other) and other == node
        :closed(component) => component < search.closed_count
      }
    })
    and (every target in search.pending { target < edges.size })
    and (every group in search.groups {
      group.start < search.open.size and group.work <= search.pending.size
    })
    and (every later in 0..search.groups.size {
      every earlier in 0..later {
        search.groups[earlier].start < search.groups[later].start
          and search.groups[earlier].work <= search.groups[later].work
      }
    })
    and if search.groups.is_empty() {
      search.open.is_empty() and search.pending.is_empty()
    } else {
      search.groups[0].start == 0 and search.groups[0].work == 0
    }
}

// The closed nodes already have what `find` claims.
spec fn are_closed_right(edges: [List<Size>], search: Search) -> Bool {
  every node, mark in search.marks {
    if mark is :closed(component) and edges.get(node) is some(targets) {
      (every target in targets {
        search.marks.get(target) is some(:closed(other)) and other <= component
      })
        and every other, its_mark in search.marks {
          if its_mark == mark { reaches(edges, node, other) }
        }
    }
  }
}

// An open node leads to all later ones, and to the earlier ones in its group. A group leads to the
// targets that have been pending since it began.
spec fn are_linked(edges: [List<Size>], search: Search) -> Bool {
  (every later in 0..search.open.size {
    every earlier in 0..=later {
      reaches(edges, search.open[earlier], search.open[later])
        and (reaches(edges, search.open[later], search.open[earlier])
          or any group in search.groups { earlier < group.start <= later })
    }
  })
    and every group in search.groups {
      every at in group.work..search.pending.size {
        search.open.get(group.start) is some(node) and reaches(edges, node, search.pending[at])
      }
    }
}

// No edge that has been followed leads from a group back to an earlier one. `taken` is the target
// that's being followed now, or -1.
spec fn is_tracked_but_for(edges: [List<Size>], search: Search, taken: Int) -> Bool {
  every group in search.groups {
    every place in group.start..search.open.size {
      if edges.get(search.open[place]) is some(targets) {
        every target in targets { target == taken or is_accounted_for(search, group, target) }
      }
    }
  }
}

spec fn is_accounted_for(search: Search, group: Group, target: Int) -> Bool {
  search.marks.get(target) is some(:closed(_))
    or (search.marks.get(target) is some(:open(place)) and place >= group.start)
    or any at in group.work..search.pending.size { search.pending[at] == target }
}

proof fn reaches_itself(edges: [List<Size>], node: Int) {
  claim reaches(edges, node, node)

  spec path = Path { nodes: [node] }
  prove is_path(edges, path.nodes, node, node)
}

proof fn reaches_successors(edges: [List<Size>], node: Int) {
  require 0 <= node < edges.size

  claim every target in edges[node] { reaches(edges, node, target) } by {
    spec path = Path { nodes: [node, target] }
    prove is_path(edges, path.nodes, node, target)
  }
}

proof fn reaches_onward(edges: [List<Size>], from: Int, via: Int, to: Int) {
  about reaches(edges, from, via), reaches(edges, via, to)

  require reaches(edges, from, via), reaches(edges, via, to)

  claim reaches(edges, from, to)

  prove every first: Path {
    every second: Path {
      if is_path(edges, first.nodes, from, via) and is_path(edges, second.nodes, via, to) {
        reaches(edges, from, to)
      }
    }
  } by {
    spec path = Path { nodes: first.nodes + second.nodes[1..] }
    prove is_path(edges, path.nodes, from, to)
  }
}

proof fn open_nodes_reach_next(edges: [List<Size>], search: Search) {
  require is_consistent(edges, search),
    search.groups.last() is some(top) and search.pending.size > top.work

  claim every node in search.open {
    reaches(edges, node, search.pending[search.pending.size - 1])
  }
}
