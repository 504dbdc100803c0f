// Finds the groups of nodes that all lead to each other: a graph's strongly connected components.
// This is the path-based search, which doesn't recurse. It's here in place of the library's because
// that one isn't proved.

part specs/components, proofs/components

// An open node has been reached, but its component isn't known yet.
type Mark = unseen | open(place: Size) | closed(component: Size)

// The open nodes from `start` up to the next group's are known to lead to each other. The pending
// edges from `work` on leave this group or a later one.
data Group { start: Size, work: Size }

// `pending` has the targets of the edges that are still to be followed.
data Search {
  marks: List<Mark>,
  open: List<Size> = [],
  groups: List<Group> = [],
  pending: List<Size> = [],
  closed_count: Size = 0,
}

// Takes each node's successors, and returns a number for each node. Two nodes share one exactly if
// each leads to the other.
pub fn find(edges: [List<Size>]) -> List<Size> {
  proved require is_graph(edges)
  claim are_components(edges, result)

  var search = Search { marks: List.filled(edges.size, Mark.unseen) }
  for root in 0..edges.size {
    // Between roots nothing is open, so every node that has been reached is closed.
    invariant is_consistent(edges, search) and search.groups.is_empty()

    if search.marks[root] is :unseen { search.enter(edges, root) }
    while search.groups.last() is some(group) {
      invariant is_consistent(edges, search)

      if search.pending.size > group.work { search.follow(edges) } else { search.close(edges) }
    }
  }

  search.marks.map(mark => {
    :closed(component) = mark else panic("the search closes every node that it opens")
    component
  })
}

fn Search.enter(edit self, edges: [List<Size>], node: Size) {
  proved require is_following(edges, self, node), @marks[node] is :unseen
  claim is_consistent(edges, self) and forgets_nothing(old self, self)
  claim @marks[node] is not :unseen

  proof reaches_itself(edges, node)
  proof reaches_successors(edges, node)
  @groups.push(Group { start: @open.size, work: @pending.size })
  @marks[node] = :open(@open.size)
  @open.push(node)
  @pending.extend(edges[node])
}

// Follows an edge out of the last group.
fn Search.follow(edit self, edges: [List<Size>]) {
  proved require is_consistent(edges, self),
    @groups.last() is some(top) and @pending.size > top.work
  claim is_consistent(edges, self) and forgets_nothing(old self, self)

  proof open_nodes_reach_next(edges, self)
  target = @pending.pop() else panic("the last group has an edge left")
  match @marks[target] {
    :unseen => @enter(edges, target)
    :open(place) => @merge(edges, place)
    :closed(_) => {}
  }
}

// An edge back to this place makes one group of all from its own onward.
fn Search.merge(edit self, _edges: [List<Size>], place: Size) {
  proved require place < @open.size, is_following(_edges, self, @open[place])
  claim is_consistent(_edges, self) and forgets_nothing(old self, self)

  @groups.truncate(@groups.partition_point(group => group.start <= place))
}

// The last group has no edges left, so it's a whole component.
fn Search.close(edit self, _edges: [List<Size>]) {
  proved require is_consistent(_edges, self),
    @groups.last() is some(top) and @pending.size <= top.work
  claim is_consistent(_edges, self) and forgets_nothing(old self, self)

  group = @groups.pop() else panic("there's a group to close")
  for place in group.start..@open.size {
    invariant every node, mark in old @marks {
      @marks[node]
        == if mark is :open(at) and group.start <= at < place {
          :closed(@closed_count)
        } else {
          mark
        }
    }

    @marks[@open[place]] = :closed(@closed_count)
  }

  @open.truncate(group.start)
  @closed_count += 1
}
