import orient { Arc, Edge, Graph, NoCover, Spread }
import random
import ./graphs { each_graph, random_graph }
import ./model

fn free_edges(ends: [(Int, Int)]) -> List<Edge> { ends.map(((a, b)) => Edge.free(a, b)) }

fn ends_of(spread: Spread) -> List<(Int, Int)> { spread.arcs.map(arc => (arc.from, arc.to)) }

test "the other two cover for the third of a triangle" {
  graph = Graph.new(3, free_edges([(0, 1), (0, 1), (1, 2), (1, 2), (0, 2), (0, 2)]))
  expect graph.spread_load_while_away([]) == graph.spread_load()
  expect graph.spread_load_while_away([]).loads == [2, 2, 2]

  spread = graph.spread_load_while_away([1])
  expect ends_of(spread)[..4] == [(1, 0), (1, 0), (1, 2), (1, 2)]
  expect ends_of(spread)[4..].sorted() == [(0, 2), (2, 0)]
  expect spread.loads == [3, 0, 3]
}

test "whoever covers passes their other chores on" {
  graph = Graph.new(4, free_edges([(1, 0), (1, 0), (1, 0), (2, 1), (2, 1), (3, 2)]))
  spread = graph.spread_load_while_away([0])
  expect ends_of(spread) == [(0, 1), (0, 1), (0, 1), (1, 2), (1, 2), (2, 3)]
  expect spread.loads == [0, 3, 2, 1]
}

test "a fixed edge may lead from someone who's away" {
  graph = Graph.new(3, List.filled(2, Edge.fixed(0, 1)) + free_edges([(2, 1), (2, 0)]))
  spread = graph.spread_load_while_away([0])
  expect ends_of(spread) == [(0, 1), (0, 1), (1, 2), (0, 2)]
  expect spread.loads == [0, 2, 2]
}

test "the away list's order and repeats make no difference" {
  graph = Graph.new(5, free_edges([(0, 1), (1, 2), (2, 3), (3, 4), (4, 0), (4, 0)]))
  spread = graph.spread_load_while_away([3, 1, 3])
  expect ends_of(spread)[..4] == [(1, 0), (1, 2), (3, 2), (3, 4)]
  expect ends_of(spread)[4..].sorted() == [(0, 4), (4, 0)]
  expect spread.loads == [2, 0, 2, 0, 2]
  expect graph.spread_load_while_away([1, 3]) == spread
}

test "edges that already cover evenly aren't turned" {
  (last, loads) = each(((1, 2), [0, 1, 2]), ((2, 1), [0, 2, 1]))
  ends = [(0, 1), (0, 2), last]
  spread = Graph.new(3, free_edges(ends)).spread_load_while_away([0])
  expect ends_of(spread) == ends and spread.loads == loads
}

test "someone who's away may have no edges, and someone who's here may have a loop" {
  spread = Graph.new(3, free_edges([(0, 1), (1, 1)])).spread_load_while_away([2])
  expect ends_of(spread) == [(1, 0), (1, 1)] and spread.loads == [1, 1, 0]
}

test "a fixed chore isn't handed over, and is named ahead of a later loop" {
  graph = Graph.new(3, [Edge.free(0, 1), Edge.fixed(1, 2), Edge.free(2, 2)])
  expect graph.spread_load_while_away([2]) fails :nobody_can_take(1)
}

test "the first number that isn't a node is named" {
  graph = Graph.new(3, [Edge.free(0, 1)])
  expect graph.spread_load_while_away([1, 3, -1]) fails :no_such_node(3)

  // It comes ahead of the edge that nobody can take.
  stray = each(-1, 3, Int.min_value(), Int.max_value())
  expect graph.spread_load_while_away([0, 1, stray, 7]) fails :no_such_node(node) and node == stray
}

test "the first chore that nobody who's here can take is named" {
  stranded = each(Edge.fixed(0, 1), Edge.free(1, 2), Edge.fixed(1, 2), Edge.free(1, 1))
  graph = Graph.new(3, [Edge.free(0, 1), stranded, Edge.free(2, 2)])
  expect graph.spread_load_while_away([2, 1]) fails :nobody_can_take(1)
}

test "everyone may be away, if there are no chores" {
  node_count = each(0, 3)
  spread =
    Graph.new(node_count, []).spread_load_while_away(List.filled_by(node_count, node => node))
  expect spread.arcs.is_empty() and spread.loads == List.filled(node_count, 0)
}

expect "{NoCover.no_such_node(3)}" == "node 3 is listed as away, but isn't in the graph"
expect "{NoCover.nobody_can_take(4)}" == "edge 4 can only go to a node that's away"

fn check_against_every_cover(graph: Graph, away: [Int]) {
  covers = model.all_covers(graph, away)
  best = covers
      .map(arcs => model.busiest_first(model.loads_of(graph.node_count, arcs)))
      .min() else {
    first = graph.edges.find_where(edge => model.directions(edge).all(arc => away.has(arc.to)))
    expect graph.spread_load_while_away(away) fails :nobody_can_take(edge) and edge == first
    return
  }

  spread = graph.spread_load_while_away(away)
  expect covers.has(spread.arcs)
  expect spread.loads == model.loads_of(graph.node_count, spread.arcs)
  expect model.busiest_first(spread.loads) == best
  expect graph.spread_load_while_away(away.reversed() + away) == spread
  if away.is_empty() { expect spread == graph.spread_load() }

  written = graph.edges.map(edge => Arc { from: edge.from, to: edge.to })
  if covers.has(written)
      and model.busiest_first(model.loads_of(graph.node_count, written)) == best {
    expect spread.arcs == written
  }
}

test "every graph of three nodes and up to three edges, with any of them away" {
  away = [0, 1, 2].filter(_ => each(false, true))
  each_graph(3, 3, graph => check_against_every_cover(graph, away))
}

test "small random graphs get the most even of all covers" (seed: u32) {
  var rng = random.new(seed)
  node_count = 1 + rng.below(7)
  graph = random_graph(edit rng, node_count, rng.below(12))
  away = List.filled_by(rng.below(4), _ => rng.below(node_count))
  check_against_every_cover(graph, away)

  // Many of those are refused, so try again with just the chores that someone can take.
  edges = graph.edges.filter(edge => model.directions(edge).any(arc => not away.has(arc.to)))
  check_against_every_cover(Graph.new(node_count, edges), away)
}
