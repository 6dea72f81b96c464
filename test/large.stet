// Runs `keep_reachable` and the load calls on large graphs of awkward shapes, and fails if an
// answer is wrong or slow. An argument sets the rough number of edges.
import orient { Edge, Graph }
import random
import ../tests/graphs { graph_of, grid, ring }
import ../tests/refusals { can_keep_reachable, overload_of }
import ./timing { Fault, on_time, size_argument, timed }

const default_edge_count = 1_000_000

// How long each call may take, in sorts (see `time_of_a_sort`). A limit is three or more times what
// the call took at the default size, when the limit was set. Searching from the busy nodes alone
// would take about 400 on `tails`.
const reachability_sorts = 100
const rewritten_load_sorts = 400
const away_load_sorts = 400

// Each shape is also spread with a few of its nodes away, and with half of them.
const away_percents = [1, 50]

table Shape | load_sorts: Int {
  ring      | 250
  random    | 250
  grid      | 300
  hubs      | 100
  skewed    | 300
  clique    | 60
  comb      | 60
  corridor  | 60
  tails     | 130
  stairs    | 500
  funnel    | 150
  cable     | 200
}

// `busiest` is the lowest possible top load, where that's known.
data Sample { graph: Graph, can_keep_reachable: Bool, busiest: Int? = none }

fn sample(shape: Shape, size: Size) -> Sample {
  var rng = random.new(7)
  side = size.isqrt()
  match shape {
    // As deep as a search can go, with each edge written either way.
    :ring => {
      edges =
        ring(size).map(edge => if rng.below(2) == 0 { edge } else { Edge.free(edge.to, edge.from) })
      Sample { graph: graph_of(edges), can_keep_reachable: true, busiest: 1 }
    }
    :random => {
      n = size / 4
      extra = List.filled_by(3 * n, _ => Edge {
        from: rng.below(n),
        to: rng.below(n),
        is_fixed: rng.below(4) == 0,
      })

      Sample { graph: graph_of(ring(n) + extra), can_keep_reachable: true }
    }
    :grid => {
      width = (size / 2).isqrt()
      edges = grid(width, width)
        .map(edge => if rng.below(2) == 0 { edge } else { Edge.free(edge.to, edge.from) })
      Sample { graph: graph_of(edges), can_keep_reachable: true, busiest: 2 }
    }
    // Two nodes start with all the load.
    :hubs => Sample {
      graph: graph_of(List.filled_by(size, i => Edge.free(2 + i / 2, i % 2))),
      can_keep_reachable: true,
      busiest: 2,
    }
    // Low-numbered nodes have far more edges, so the loads end up at many levels.
    :skewed => {
      n = size / 8
      extra = List.filled_by(
        7 * n,
        _ => Edge.free(
          rng.below(1 + rng.below(1 + rng.below(n))),
          rng.below(1 + rng.below(1 + rng.below(n))),
        ),
      )
      Sample { graph: graph_of(ring(n) + extra), can_keep_reachable: true }
    }
    :clique => {
      var edges = List<Edge>()
      for b in 0..side {
        for a in 0..b { edges.push(Edge.free(a, b)) }
      }

      Sample { graph: graph_of(edges), can_keep_reachable: true, busiest: side / 2 }
    }
    // Paths of every length, each of which has to be reversed from end to end.
    :comb => {
      var edges = List<Edge>(), first = 0
      for length in 1..side {
        for node in first..first + length { edges.push(Edge.free(node, node + 1)) }
        edges.push(Edge.fixed(first, first + length))
        first += length + 1
      }

      Sample { graph: graph_of(edges), can_keep_reachable: false, busiest: 1 }
    }
    // A long strip, with extra load to carry along it.
    :corridor => {
      width = side / 8
      length = size / (2 * width)
      last = width * length - 1
      extra = List.filled_by(length, i => Edge.fixed(0, last - i % (width * width)))
      Sample { graph: graph_of(grid(width, length) + extra), can_keep_reachable: true }
    }
    // Busy nodes at the ends of tails of every length, and room only in the tangle that those hang
    // from. A search from the busy nodes fills the tangle from the shortest tails alone.
    :tails => {
      core = size / 4
      var edges = List.filled_by(3 * core / 2, _ => Edge.free(rng.below(core), rng.below(core)))
      var next = core
      for length in 1..side {
        var previous = rng.below(core)
        for _ in 0..length {
          edges.extend([Edge.free(previous, next), Edge.fixed(0, next)])
          previous = next
          next += 1
        }

        edges.push(Edge.fixed(0, previous))
      }

      Sample { graph: graph_of(edges), can_keep_reachable: false, busiest: 2 }
    }
    // A chain of thick links, whose nodes get busier along it.
    :stairs => {
      var edges = List<Edge>()
      for node in 1..side {
        edges.extend(List.filled(node + 1, Edge.free(node - 1, node)))
      }

      Sample { graph: graph_of(edges), can_keep_reachable: true }
    }
    // A grid whose edges are all written toward the middle. The shortest paths to its rim get in
    // each other's way, though there's room for many longer ones.
    :funnel => {
      width = (size / 2).isqrt()
      edges = grid(width, width).map(edge => {
        place = if edge.to == edge.from + 1 { edge.to % width } else { edge.to / width }
        if place < width / 2 { edge } else { Edge.free(edge.to, edge.from) }
      })

      Sample { graph: graph_of(edges), can_keep_reachable: true, busiest: 2 }
    }
    // A chain of equally thick links, all written the same way.
    :cable => Sample {
      graph: graph_of(List.filled_by(side * side, i => Edge.free(i / side, i / side + 1))),
      can_keep_reachable: true,
      busiest: side,
    }
  }
}

// The same graph, with each free edge written toward a node that's drawn at random. That changes
// nothing about the problem, but leaves load a long way from where it has to go.
fn rewritten(graph: Graph, edit rng: random.Rng) -> Graph {
  distances = distances_from(graph, rng.below(graph.node_count))
  graph_of(graph.edges.map(edge => {
    points_outward = not edge.is_fixed and distances[edge.from] < distances[edge.to]
    if points_outward { Edge.free(edge.to, edge.from) } else { edge }
  }))
}

const too_far = Int.max_value()

fn distances_from(graph: Graph, start: Int) -> List<Int> {
  var neighbors = List.filled(graph.node_count, List<Int>())
  for edge in graph.edges {
    neighbors[edge.from].push(edge.to)
    neighbors[edge.to].push(edge.from)
  }

  var distances = List.filled(graph.node_count, too_far), queue = Deque<Int>()
  distances[start] = 0
  queue.push_back(start)
  while queue.pop_front() is some(node) {
    for neighbor in neighbors[node] {
      if distances[neighbor] != too_far { continue }
      distances[neighbor] = distances[node] + 1
      queue.push_back(neighbor)
    }
  }

  distances
}

data Holiday { graph: Graph, away: List<Int> }

// Sends nodes away at random, and drops the edges that only they could have taken.
fn holiday_in(graph: Graph, percent: Int, edit rng: random.Rng) -> Holiday {
  is_away = List.filled_by(graph.node_count, _ => rng.below(100) < percent)
  edges =
    graph.edges.filter(edge => not is_away[edge.to] or not (edge.is_fixed or is_away[edge.from]))
  Holiday {
    graph: Graph.new(graph.node_count, edges) catch e { panic("{e}") },
    away: List.filled_by(graph.node_count, node => node).filter(node => is_away[node]),
  }
}

fn loads_while_away(graph: Graph, away: [Int]) -> List<Int>? {
  graph.spread_load_while_away(away).loads catch _ { return none }
}

// The time that it takes to sort as many random numbers as the graph has edges. Limits are counted
// in these, so that they mean about the same on a slow machine as on a fast one.
fn time_of_a_sort(graph: Graph) -> Duration {
  var rng = random.new(7)
  var numbers = List.filled_by(graph.edges.size, _ => rng.below(1 << 32))
  time = timed(() => numbers.sort()).time
  if not numbers.is_sorted() { panic("the numbers have just been sorted") }
  time
}

fn within_sorts<T: Owned>(title: Str, graph: Graph, max_sorts: Int, call: fn(Graph) -> T) -> T {
  on_time(title, () => time_of_a_sort(graph) * max_sorts, () => call(graph))
}

fn check_answers(title: Str, expected: Sample) {
  graph = expected.graph
  if can_keep_reachable(graph) != expected.can_keep_reachable {
    fail Fault.wrong("{title}, reachability")
  }

  busiest = graph.spread_load().loads.max() else panic("every sample has nodes")
  if expected.busiest is some(lowest) and busiest != lowest {
    fail Fault.wrong("{title} has a top load of {busiest}, and should have {lowest}")
  }

  if overload_of(graph, busiest) is not none {
    fail Fault.wrong("{title} is refused its top load as a limit")
  }

  if overload_of(graph, busiest - 1) is none {
    fail Fault.wrong("{title} meets a limit below its top load")
  }
}

fn check_speed(shape: Shape, graph: Graph, edit rng: random.Rng) {
  title = shape.name
  inward = rewritten(graph, edit rng)
  _ = within_sorts("{title}, reachability", graph, reachability_sorts, can_keep_reachable)
  _ = within_sorts("{title}, loads", graph, shape.load_sorts, Graph.spread_load)
  _ = within_sorts("{title}, loads, rewritten", inward, rewritten_load_sorts, Graph.spread_load)
}

fn check_cover(shape: Shape, holiday: Holiday) {
  Holiday { graph, away } = holiday
  title = "{shape.name}, loads with {away.size} away"
  loads = within_sorts(title, graph, away_load_sorts, chores => loads_while_away(chores, away))
    else fail Fault.wrong("{title} are refused")
  if away.any(node => loads[node] != 0) { fail Fault.wrong("{title} give one of them an edge") }
  if loads.sum() != graph.edges.size { fail Fault.wrong("{title} don't add up to the edges") }
}

fn main() -> u8 {
  size = size_argument(default_edge_count) else return 2
  var rng = random.new(7), away_rng = random.new(7)
  for shape in Shape.all {
    expected = sample(shape, size)
    graph = expected.graph
    Console.print("{shape.name}: {graph.edges.size} edges")
    check_answers(shape.name, expected)
    check_speed(shape, graph, edit rng)
    for percent in away_percents {
      check_cover(shape, holiday_in(graph, percent, edit away_rng))
    }
  }

  0
}
