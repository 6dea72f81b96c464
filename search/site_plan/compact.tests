test "unused nodes are left out, and the rest are numbered along the edges" {
  path = Graph.new(100, [Edge.free(70, 20), Edge.free(10, 90), Edge.fixed(20, 90)])
  compact = renumber(Links.new(path))
  expect compact.graph.node_count == 4
  expect compact.graph.edges == [Edge.free(0, 1), Edge.fixed(1, 2), Edge.free(3, 2)]
  expect compact.origins == [0, 2, 1]
}

test "loops, separate pieces and nodes that nobody can get to are kept" {
  pieces = Graph.new(10, [Edge.free(9, 9), Edge.free(7, 5), Edge.fixed(3, 7)])
  expect renumber(Links.new(pieces)).graph.edges
    == [Edge.free(0, 0), Edge.free(1, 2), Edge.fixed(3, 1)]
}
