import ../orient { Edge, Graph }

test "a ring shares a label, which is higher than those that it leads to" {
  ring: List<Edge> = [Edge.fixed(1, 2), Edge.free(3, 2), Edge.fixed(3, 1)]
  graph = Graph.new(5, ring + [Edge.fixed(2, 0), Edge.fixed(4, 3)])
  expect search(Links.new(graph)) == [0, 1, 1, 1, 2]
}

test "two routes to the same node don't make a zone" {
  graph =
    Graph.new(3, [Edge.fixed(0, 1), Edge.fixed(0, 2), each(Edge.fixed(1, 2), Edge.fixed(2, 1))])
  expect list(search(Links.new(graph))) == [[0], [1], [2]]
}

expect list([2, 0, 2, 1, 0]) == [[0, 2], [1, 4], [3]]
expect list([]).is_empty()
