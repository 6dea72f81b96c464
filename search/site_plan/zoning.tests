import ../../orient { Edge, Graph }

test "a ring shares a label, which is higher than those that it leads to" {
  ring: List<Edge> = [Edge.fixed(1, 2), Edge.free(3, 2), Edge.fixed(3, 1)]
  graph = Graph.new(5, ring + [Edge.fixed(2, 0), Edge.fixed(4, 3)])
  expect search(Links.new(graph)) == [0, 1, 1, 1, 2]
}
