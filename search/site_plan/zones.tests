test "two routes to the same node don't make a zone" {
  graph =
    Graph.new(3, [Edge.fixed(0, 1), Edge.fixed(0, 2), each(Edge.fixed(1, 2), Edge.fixed(2, 1))])
  zones = Zones.new(Links.new(graph))
  expect zones.members == [[0], [1], [2]] and zones.count == 3
}

expect list([2, 0, 2, 1, 0]) == [[0, 2], [1, 4], [3]]
expect list([]).is_empty()
