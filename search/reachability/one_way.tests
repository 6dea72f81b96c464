import ../../orient { Edge }

test "the search can carry on past each bridge" {
  ring: List<Edge> = [Edge.free(1, 2), Edge.fixed(3, 2), Edge.free(3, 1)]
  graph = Graph.new(5, ring + [Edge.free(0, 1), Edge.free(4, 2)])
  expect search(Links.new(graph), :refuse) fails :bridge(_)

  found = search(Links.new(graph), :keep_two_way)
  expect found.bridges.sorted() == [3, 4]
  expect found.arcs[..3].map(arc => (arc.from, arc.to)) == [(2, 1), (3, 2), (1, 3)]
}

test "a fixed edge is never kept two-way" {
  graph = Graph.new(2, [Edge.fixed(0, 1)])
  expect search(Links.new(graph), :keep_two_way) fails :no_way_out([1])
}
