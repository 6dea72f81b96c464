import orient { Arc, Edge, Graph }
import random
import ./graphs { each_graph, random_graph }
import ./model

test "a star's edges go to its tips, apart from one at most" {
  spread = Graph.new(5, List.filled_by(4, i => Edge.free(i + 1, 0))).spread_load()
  expect model.busiest_first(spread.loads) == [1, 1, 1, 1, 0]
}

test "a whole path is reversed when no single edge would help" {
  graph = Graph.new(4, [Edge.free(0, 1), Edge.free(1, 2), Edge.free(2, 3), Edge.fixed(0, 3)])
  spread = graph.spread_load()
  expect spread.arcs.map(arc => (arc.from, arc.to)) == [(1, 0), (2, 1), (3, 2), (0, 3)]
  expect spread.loads == [1, 1, 1, 1]
}

test "a node that can't be relieved is no excuse for unfairness among the others" {
  edges = List.filled(9, Edge.fixed(1, 0)) + List.filled(6, Edge.free(1, 2))
  expect Graph.new(3, edges).spread_load().loads == [9, 3, 3]
}

test "an edge from a node to itself counts once" {
  expect Graph.new(2, [Edge.free(0, 0), Edge.fixed(0, 0), Edge.free(1, 0)]).spread_load().loads
    == [2, 1]
}

test "a graph with no edges has no load" {
  node_count = each(0, 3)
  spread = Graph.new(node_count, []).spread_load()
  expect spread.arcs.is_empty() and spread.loads == List.filled(node_count, 0)
}

fn check_against_every_orientation(graph: Graph) {
  spread = graph.spread_load()
  expect model.is_orientation(graph, spread.arcs)
  expect spread.loads == model.loads_of(graph.node_count, spread.arcs)
  best = model.most_even_loads(graph)
  expect model.busiest_first(spread.loads) == best

  written = graph.edges.map(edge => Arc { from: edge.from, to: edge.to })
  if model.busiest_first(model.loads_of(graph.node_count, written)) == best {
    expect spread.arcs == written
  }
}

test "every graph of three nodes and up to four edges" {
  each_graph(3, 4, graph => check_against_every_orientation(graph))
}

test "small random graphs get the most even of all orientations" (seed: u32) {
  var rng = random.new(seed)
  check_against_every_orientation(random_graph(edit rng, 1 + rng.below(6), rng.below(11)))
}

fn check_no_path_helps(graph: Graph) {
  spread = graph.spread_load()
  expect model.is_orientation(graph, spread.arcs)
  expect spread.loads == model.loads_of(graph.node_count, spread.arcs)
  expect not model.can_be_improved(graph, spread.arcs)
}

test "in larger random graphs, no path is left that would help" (seed: u32) {
  var rng = random.new(seed)
  node_count = 1 + rng.below(60)
  check_no_path_helps(random_graph(edit rng, node_count, rng.below(6 * node_count)))
}

// Load has far to go along these, so many of them last into the rounds that take long paths.
test "in thick chains, no path is left that would help" (seed: u32) {
  var rng = random.new(seed), edges = List<Edge>()
  (length, thickness) = (20 + rng.below(20), 20 + rng.below(20))
  for node in 0..length {
    edges.extend(List.filled(thickness, Edge.free(node, node + 1)))
  }

  graph = Graph.new(length + 1, edges + random_graph(edit rng, length + 1, rng.below(4)).edges)
  check_no_path_helps(graph)
}
