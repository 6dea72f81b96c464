import orient { Edge, Graph, Overload }
import random
import ./graphs { each_graph, random_graph, ring }
import ./model
import ./refusals { overload_of }

test "a limit that can just be met is met" {
  graph = Graph.new(3, List.filled(4, Edge.free(0, 1)) + [Edge.free(2, 1)])
  expect graph.spread_load_within(2).loads == [2, 2, 1]
}

test "a generous limit is no excuse for unfairness" {
  limit = each(4, 1 << 56, Int.max_value())
  expect Graph.new(2, List.filled(4, Edge.free(0, 1))).spread_load_within(limit).loads == [2, 2]
}

test "a refusal names the nodes that are short of room, and not those that are only full" {
  edges = List.filled(3, Edge.free(1, 2)) + [Edge.free(0, 1), Edge.free(3, 3)]
  expect overload_of(Graph.new(4, edges), 1) == Overload { nodes: [1, 2], forced: 3, limit: 1 }
}

test "a refusal names all that the busiest could pass load to, though fewer would do" {
  // Node 1 is over the limit by itself, and could pass an edge to node 2. Node 0 is out of reach.
  edges = List.filled(3, Edge.fixed(0, 1)) + List.filled(2, Edge.fixed(0, 2)) + [Edge.free(2, 1)]
  graph = Graph.new(3, edges + [Edge.fixed(0, 2)])
  expect overload_of(graph, 2) == Overload { nodes: [1, 2], forced: 7, limit: 2 }
}

test "a refusal names the busiest node, and not just the first that's over the limit" {
  graph = Graph.new(3, List.filled(2, Edge.fixed(0, 1)) + List.filled(3, Edge.fixed(0, 2)))
  expect overload_of(graph, 1) == Overload { nodes: [2], forced: 3, limit: 1 }
}

test "fixed edges count against the node that they point to" {
  graph = Graph.new(3, [Edge.fixed(0, 2), Edge.fixed(1, 2)])
  expect overload_of(graph, 1) == Overload { nodes: [2], forced: 2, limit: 1 }
}

test "a limit of 0 is met only where there are no edges" {
  expect Graph.new(each(0, 2), []).spread_load_within(0).arcs.is_empty()
  expect overload_of(Graph.new(2, [Edge.free(0, 1)]), 0)
    == Overload { nodes: [0, 1], forced: 1, limit: 0 }
}

test "a refusal for one node and one edge is worded in the singular" {
  expect Graph.new(1, [Edge.free(0, 0)]).spread_load_within(0) fails Overload(overload)
    and "{overload}" == "node 0 must take 1 edge, but a limit of 0 each allows 0"
}

test "a refusal's message names eight nodes, and its fields have them all" {
  graph = Graph.new(10, ring(10))
  overload = overload_of(graph, 0) else panic("a limit of 0 wasn't refused")
  expect overload == Overload { nodes: [0, 1, 2, 3, 4, 5, 6, 7, 8, 9], forced: 10, limit: 0 }
  expect "{overload}"
    == "nodes 0, 1, 2, 3, 4, 5, 6, 7 and 2 more must take 10 edges, but a limit of 0 each allows 0"
}

expect "{Overload { nodes: [1, 2], forced: 3, limit: 1 }}"
  == "nodes 1, 2 must take 3 edges, but a limit of 1 each allows 2"

expect "{Overload { nodes: [1, 2], forced: 5_000, limit: 2_000 }}"
  == "nodes 1, 2 must take 5,000 edges, but a limit of 2,000 each allows 4,000"

test "an overload that a caller has built can be printed, however large its limit is" {
  overload = Overload { nodes: [1, 2], forced: 3, limit: Int.max_value() }
  expect "{overload}".ends_with("each allows 18,446,744,073,709,551,614")
}

// Whether these are a busiest node and all the nodes that it could pass load to, and no others.
fn is_crowd_of_a_busiest(graph: Graph, nodes: [Int]) -> Bool {
  spread = graph.spread_load()
  nodes.any(
    node => spread.loads[node] == spread.loads.max()
      and model.could_take_load(graph, spread.arcs, node) == nodes
  )
}

fn check_against_every_orientation(graph: Graph) {
  orientations = model.all_orientations(graph)
  lowest = model.most_even_loads(graph)[0]
  expect graph.spread_load_within(lowest) == graph.spread_load()
  for limit in 0..lowest {
    overload = overload_of(graph, limit) else panic("a limit of {limit} wasn't refused")
    expect model.is_node_set(graph, overload.nodes) and overload.limit == limit
    expect overload.forced > limit * overload.nodes.size
    expect is_crowd_of_a_busiest(graph, overload.nodes)
    expect orientations.map(arcs => arcs.count(arc => overload.nodes.has(arc.to))).min()
      == overload.forced
  }
}

test "every graph of three nodes and up to four edges" {
  each_graph(3, 4, graph => check_against_every_orientation(graph))
}

test "small random graphs are refused just the limits that no orientation meets" (seed: u32) {
  var rng = random.new(seed)
  check_against_every_orientation(random_graph(edit rng, 1 + rng.below(6), rng.below(11)))
}

test "any limit from the top load up is met, with the same spread" (seed: u32, number: Int) {
  var rng = random.new(seed)
  graph = random_graph(edit rng, 1 + rng.below(6), rng.below(11))
  spread = graph.spread_load()
  limit = max(number, model.busiest_first(spread.loads)[0])
  expect graph.spread_load_within(limit) == spread
}

test "in larger random graphs, one less than the top load is refused" (seed: u32) {
  var rng = random.new(seed)
  node_count = 1 + rng.below(60)
  graph = random_graph(edit rng, node_count, 1 + rng.below(6 * node_count))
  limit = model.busiest_first(graph.spread_load().loads)[0] - 1
  overload = overload_of(graph, limit) else panic("a limit of {limit} wasn't refused")
  expect model.is_node_set(graph, overload.nodes) and overload.forced > limit * overload.nodes.size
  expect is_crowd_of_a_busiest(graph, overload.nodes)
}
