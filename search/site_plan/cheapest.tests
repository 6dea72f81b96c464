import ../../orient { Edge }

fn hops_of(graph: Graph, tolls: [Toll], roots: [Int]) -> List<(Int, Int)> {
  search(Links.new(graph), tolls, roots).map(hop => (hop.from, hop.to))
}

test "a toll is paid in one direction only" {
  ring = Graph.new(3, [Edge.free(0, 1), Edge.free(1, 2), Edge.free(2, 0)])
  expect hops_of(ring, [Toll { against: 5.0 }, Toll {}, Toll { against: 0.5 }], [0])
    == [(0, 1), (0, 2)]
  expect hops_of(ring, [Toll { along: 5.0 }, Toll {}, Toll { against: 0.5 }], [0])
    == [(0, 2), (2, 1)]
}

test "a later root takes just the nodes that are left" {
  chain = Graph.new(4, [Edge.fixed(0, 1), Edge.fixed(1, 2), Edge.fixed(2, 3)])
  expect hops_of(chain, [Toll {}; 3], [2, 3, 0, 1]) == [(2, 3), (0, 1)]
}
