// Runs both goals on large graphs of awkward shapes, and prints how long each took. An argument
// sets the rough number of edges.
import orient { Edge, Graph }
import random

const default_edge_count = 200_000

type Shape = ring | random | grid | hubs | skewed | clique | comb | corridor | tails | stairs

// `busiest` is the lowest possible top load, where that's known.
data Sample { graph: Graph, can_reach_all: Bool, busiest: Int? = none }

fn graph_of(take edges: List<Edge>) -> Graph {
  var node_count = 0
  for edge in edges { node_count = max(node_count, max(edge.from, edge.to) + 1) }
  Graph.new(node_count, edges) catch e { panic("{e}") }
}

fn ring(size: Size) -> List<Edge> { List.filled_by(size, i => Edge.free(i, (i + 1) % size)) }

fn grid(width: Int, length: Int) -> List<Edge> {
  var edges = List<Edge>()
  for node in 0..width * length {
    if node % width > 0 { edges.push(Edge.free(node - 1, node)) }
    if node >= width { edges.push(Edge.free(node - width, node)) }
  }

  edges
}

fn sample(shape: Shape, size: Size) -> Sample {
  var rng = random.new(7)
  side = size.isqrt()
  match shape {
    // As deep as a search can go, with each edge written either way.
    :ring => {
      edges =
        ring(size).map(edge => if rng.below(2) == 0 { edge } else { Edge.free(edge.to, edge.from) })
      Sample { graph: graph_of(edges), can_reach_all: true, busiest: 1 }
    }
    :random => {
      n = size / 4
      extra = List.filled_by(3 * n, _ => Edge {
        from: rng.below(n),
        to: rng.below(n),
        is_fixed: rng.below(4) == 0,
      })

      Sample { graph: graph_of(ring(n) + extra), can_reach_all: true }
    }
    :grid => {
      width = (size / 2).isqrt()
      edges = grid(width, width)
        .map(edge => if rng.below(2) == 0 { edge } else { Edge.free(edge.to, edge.from) })
      Sample { graph: graph_of(edges), can_reach_all: true, busiest: 2 }
    }
    // Two nodes start with all the load.
    :hubs => Sample {
      graph: graph_of(List.filled_by(size, i => Edge.free(2 + i / 2, i % 2))),
      can_reach_all: true,
      busiest: 2,
    }
    // Low-numbered nodes have far more edges, so the loads end up at many levels.
    :skewed => {
      n = size / 8
      extra = List.filled_by(
        7 * n,
        _ => Edge.free(
          rng.below(1 + rng.below(1 + rng.below(n))),
          rng.below(1 + rng.below(1 + rng.below(n))),
        ),
      )
      Sample { graph: graph_of(ring(n) + extra), can_reach_all: true }
    }
    :clique => {
      var edges = List<Edge>()
      for b in 0..side {
        for a in 0..b { edges.push(Edge.free(a, b)) }
      }

      Sample { graph: graph_of(edges), can_reach_all: true, busiest: side / 2 }
    }
    // Paths of every length, each of which has to be reversed from end to end.
    :comb => {
      var edges = List<Edge>(), first = 0
      for length in 1..side {
        for node in first..first + length { edges.push(Edge.free(node, node + 1)) }
        edges.push(Edge.fixed(first, first + length))
        first += length + 1
      }

      Sample { graph: graph_of(edges), can_reach_all: false, busiest: 1 }
    }
    // A long strip, with extra load to carry along it.
    :corridor => {
      width = side / 8
      length = size / (2 * width)
      last = width * length - 1
      extra = List.filled_by(length, i => Edge.fixed(0, last - i % (width * width)))
      Sample { graph: graph_of(grid(width, length) + extra), can_reach_all: true }
    }
    // Busy nodes at the ends of tails of every length, and room only in the tangle that those hang
    // from. A search from the busy nodes fills the tangle from the shortest tails alone.
    :tails => {
      core = size / 4
      var edges = List.filled_by(3 * core / 2, _ => Edge.free(rng.below(core), rng.below(core)))
      var next = core
      for length in 1..side {
        var previous = rng.below(core)
        for _ in 0..length {
          edges.extend([Edge.free(previous, next), Edge.fixed(0, next)])
          previous = next
          next += 1
        }

        edges.push(Edge.fixed(0, previous))
      }

      Sample { graph: graph_of(edges), can_reach_all: false, busiest: 2 }
    }
    // A chain of thick links, whose nodes get busier along it.
    :stairs => {
      var edges = List<Edge>()
      for node in 1..side {
        edges.extend(List.filled(node + 1, Edge.free(node - 1, node)))
      }

      Sample { graph: graph_of(edges), can_reach_all: true }
    }
  }
}

fn can_reach_all(graph: Graph) -> Bool {
  _ = graph.keep_reachable() catch _ { return false }
  true
}

fn can_meet(graph: Graph, limit: Size) -> Bool {
  _ = graph.spread_load_within(limit) catch _ { return false }
  true
}

fn main() -> u8 {
  size = match Env.args() {
    [] => default_edge_count
    [arg] => arg.to_int() else return 2
    else => return 2
  }

  for shape in Shape.all {
    expected = sample(shape, size)
    graph = expected.graph
    start = Clock.monotonic()
    is_reachable = can_reach_all(graph)
    middle = Clock.monotonic()
    busiest = graph.spread_load().loads.max() else panic("every sample has nodes")
    end = Clock.monotonic()
    times = "reachability in {(middle - start).ms()} ms, loads in {(end - middle).ms()} ms"
    Console.print("{shape.name}: {graph.edges.size} edges, {times}")

    is_right = is_reachable == expected.can_reach_all
      and (expected.busiest is none or expected.busiest == busiest)
      and can_meet(graph, busiest)
      and not can_meet(graph, busiest - 1)
    if not is_right {
      Log.line("an answer for {shape.name} is wrong")
      return 1
    }
  }

  0
}
