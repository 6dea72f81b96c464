// Plans large sites, and fails if a plan is wrong or slow. An argument sets the least number of
// edges.
import orient { Edge, Graph }
import random
import ../tests/bounds
import ../tests/graphs { graph_of, grid, ring, shuffled, wheel }
import ../tests/sites { town }
import ../tests/trip_lengths { carried_out, trips }
import ./timing { Fault, on_time, size_argument }

const default_edge_count = 100_000

// That's 10 seconds at the default size.
const time_per_edge = 100us

const starts_measured = 40

table Shape | max_growth: F64 {
  grid      | bounds.grid
  town      | bounds.town
  ring      | bounds.ring
  path      | bounds.path
  wheel     | bounds.wheel
}

fn edges_of(shape: Shape, size: Size, edit rng: random.Rng) -> List<Edge> {
  match shape {
    :grid => grid((size / 2).isqrt() + 2, (size / 2).isqrt() + 2)
    :town => town((size * 5 / 9).isqrt() + 2, size / 50, edit rng)
    :ring => ring(size)
    :path => grid(1, size + 1)
    :wheel => wheel(size / 2)
  }
}

fn check_plan(title: Str, graph: Graph, max_growth: F64, limit: Duration) {
  // This limit is promised for every call, so a slow one doesn't get another try.
  plan = on_time(title, () => limit, () => graph.plan_site(), tries: 1)

  step = graph.node_count.ceil_div(starts_measured)
  today = trips(graph, step)
  planned = trips(carried_out(graph, plan), step)
  if planned.count != today.count { fail Fault.wrong("{title}: the plan loses a route") }

  growth = planned.mean() / today.mean()
  Console.print("  {graph.edges.size} edges, mean trip x{growth.to_fixed(2)}")
  if growth > max_growth { fail Fault.wrong("{title}: the mean trip is too long") }
}

fn main() -> u8 {
  size = size_argument(default_edge_count) else return 2
  var rng = random.new(7)
  for shape in Shape.all {
    in_order = graph_of(edges_of(shape, size, edit rng))
    for (order, graph) in [("in order", in_order), ("shuffled", shuffled(in_order, edit rng))] {
      check_plan("{shape.name}, {order}", graph, shape.max_growth, time_per_edge * size)
    }
  }

  0
}
