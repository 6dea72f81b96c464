test "only the proposed directions that have a way back are adopted" {
  ring: List<Edge> = [Edge.free(1, 2), Edge.free(2, 3), Edge.free(1, 3)]
  graph = Graph.new(4, ring + [Edge.free(0, 1), Edge.free(1, 0)])
  expect graph.adopt(graph.as_written()).edges == ring + [Edge.fixed(0, 1), Edge.fixed(1, 0)]
}
