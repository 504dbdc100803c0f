import graph

fn grouping(edges: [List<Size>]) -> List<List<Int>> {
  numbers = find(edges)
  List.filled_by(edges.size, node => node).group_by(node => numbers[node]).values()
}

expect grouping([]) == []
expect grouping([[1], [2], []]) == [[0], [1], [2]]
expect grouping([[1, 3], [0], [2, 1], [4], [3, 3]]) == [[0, 1], [2], [3, 4]]

type Node = Int where 0 <= it < 7

test "the components are the library's" (pairs: List<(Node, Node)>) {
  var edges = List.filled(7, List<Size>())
  for (from, to) in pairs { edges[from].push(to) }
  expected = graph.Graph.filled_by(7, (edit built, node) => {
    for target in edges[node] { built.add(target) }
  })

  numbers = expected.strongly_connected_components().labels
  expect grouping(edges) == List.filled_by(7, node => node).group_by(node => numbers[node]).values()
}
