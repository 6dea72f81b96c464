// Runs `keep_reachable` and the load calls on large graphs of awkward shapes, and fails if an
// answer is wrong or slow. An argument sets the rough number of edges.
import orient { Edge, Graph }
import random
import ../tests/graphs { graph_of }
import ../tests/refusals { can_keep_reachable, overload_of }
import ./shapes
import ./timing { Fault, on_time, size_argument, timed }

const default_edge_count = 1_000_000

// How long each call may take, in sorts (see `time_of_a_sort`). A limit is three or more times what
// the call took at the default size, when the limit was set. Searching from the busy nodes alone
// would take about 400 on `tails`.
const reachability_sorts = 100
const rewritten_load_sorts = 400
const away_load_sorts = 400

// Each shape is also spread with a few of its nodes away, and with half of them.
const away_percents = [1, 50]

table Shape | load_sorts: Int | can_keep_reachable: Bool {
  ring      | 250             | true
  random    | 250             | true
  grid      | 300             | true
  hubs      | 100             | true
  skewed    | 300             | true
  clique    | 60              | true
  comb      | 60              | false
  corridor  | 60              | true
  tails     | 130             | false
  stairs    | 500             | true
  funnel    | 150             | true
  cable     | 200             | true
}

fn edges_of(shape: Shape, size: Size) -> List<Edge> {
  var rng = random.new(7)
  match shape {
    :ring => shapes.mixed_ring(size, edit rng)
    :random => shapes.crossed_ring(size, edit rng)
    :grid => shapes.mixed_grid(size, edit rng)
    :hubs => shapes.hubs(size)
    :skewed => shapes.skewed(size, edit rng)
    :clique => shapes.clique(size)
    :comb => shapes.comb(size)
    :corridor => shapes.corridor(size)
    :tails => shapes.tails(size, edit rng)
    :stairs => shapes.stairs(size)
    :funnel => shapes.funnel(size)
    :cable => shapes.cable(size)
  }
}

// The lowest possible top load, where that's known.
fn lowest_top_load(shape: Shape, size: Size) -> Int? {
  match shape {
    :ring | :comb => 1
    :grid | :hubs | :tails | :funnel => 2
    :clique => size.isqrt() / 2
    :cable => size.isqrt()
    :random | :skewed | :corridor | :stairs => none
  }
}

// The same graph, with each free edge written toward a node that's drawn at random. That changes
// nothing about the problem, but leaves load a long way from where it has to go.
fn rewritten(graph: Graph, edit rng: random.Rng) -> Graph {
  distances = distances_from(graph, rng.below(graph.node_count))
  graph_of(graph.edges.map(edge => {
    points_outward = not edge.is_fixed and distances[edge.from] < distances[edge.to]
    if points_outward { Edge.free(edge.to, edge.from) } else { edge }
  }))
}

const too_far = Int.max_value()

fn distances_from(graph: Graph, start: Int) -> List<Int> {
  var neighbors = List.filled(graph.node_count, List<Int>())
  for edge in graph.edges {
    neighbors[edge.from].push(edge.to)
    neighbors[edge.to].push(edge.from)
  }

  var distances = List.filled(graph.node_count, too_far), queue = Deque<Int>()
  distances[start] = 0
  queue.push_back(start)
  while queue.pop_front() is some(node) {
    for neighbor in neighbors[node] {
      if distances[neighbor] != too_far { continue }
      distances[neighbor] = distances[node] + 1
      queue.push_back(neighbor)
    }
  }

  distances
}

data Holiday { graph: Graph, away: List<Int> }

// Sends nodes away at random, and drops the edges that only they could have taken.
fn holiday_in(graph: Graph, percent: Int, edit rng: random.Rng) -> Holiday {
  is_away = List.filled_by(graph.node_count, _ => rng.below(100) < percent)
  edges =
    graph.edges.filter(edge => not is_away[edge.to] or not (edge.is_fixed or is_away[edge.from]))
  Holiday {
    graph: Graph.new(graph.node_count, edges) catch e { panic("{e}") },
    away: List.filled_by(graph.node_count, node => node).filter(node => is_away[node]),
  }
}

fn loads_while_away(graph: Graph, away: [Int]) -> List<Int>? {
  graph.spread_load_while_away(away).loads catch _ { return none }
}

// The time that it takes to sort as many random numbers as the graph has edges. Limits are counted
// in these, so that they mean about the same on a slow machine as on a fast one.
fn time_of_a_sort(graph: Graph) -> Duration {
  var rng = random.new(7)
  var numbers = List.filled_by(graph.edges.size, _ => rng.below(1 << 32))
  time = timed(() => numbers.sort()).time
  if not numbers.is_sorted() { panic("the numbers have just been sorted") }
  time
}

fn within_sorts<T: Owned>(title: Str, graph: Graph, max_sorts: Int, call: fn(Graph) -> T) -> T {
  on_time(title, () => time_of_a_sort(graph) * max_sorts, () => call(graph))
}

fn check_answers(shape: Shape, size: Size, graph: Graph) {
  title = shape.name
  if can_keep_reachable(graph) != shape.can_keep_reachable {
    fail Fault.wrong("{title}, reachability")
  }

  busiest = graph.spread_load().loads.max() else panic("every shape has nodes")
  if lowest_top_load(shape, size) is some(lowest) and busiest != lowest {
    fail Fault.wrong("{title} has a top load of {busiest}, and should have {lowest}")
  }

  if overload_of(graph, busiest) is not none {
    fail Fault.wrong("{title} is refused its top load as a limit")
  }

  if overload_of(graph, busiest - 1) is none {
    fail Fault.wrong("{title} meets a limit below its top load")
  }
}

fn check_speed(shape: Shape, graph: Graph, edit rng: random.Rng) {
  title = shape.name
  inward = rewritten(graph, edit rng)
  _ = within_sorts("{title}, reachability", graph, reachability_sorts, can_keep_reachable)
  _ = within_sorts("{title}, loads", graph, shape.load_sorts, Graph.spread_load)
  _ = within_sorts("{title}, loads, rewritten", inward, rewritten_load_sorts, Graph.spread_load)
}

fn check_cover(shape: Shape, holiday: Holiday) {
  Holiday { graph, away } = holiday
  title = "{shape.name}, loads with {away.size} away"
  loads = within_sorts(title, graph, away_load_sorts, chores => loads_while_away(chores, away))
    else fail Fault.wrong("{title} are refused")
  if away.any(node => loads[node] != 0) { fail Fault.wrong("{title} give one of them an edge") }
  if loads.sum() != graph.edges.size { fail Fault.wrong("{title} don't add up to the edges") }
}

fn main() -> u8 {
  size = size_argument(default_edge_count) else return 2
  var rng = random.new(7), away_rng = random.new(7)
  for shape in Shape.all {
    graph = graph_of(edges_of(shape, size))
    Console.print("{shape.name}: {graph.edges.size} edges")
    check_answers(shape, size, graph)
    check_speed(shape, graph, edit rng)
    for percent in away_percents {
      check_cover(shape, holiday_in(graph, percent, edit away_rng))
    }
  }

  0
}
