// Plans large sites, and fails if a plan is wrong or slow. An argument sets the least number of
// edges.
import orient { Edge, Graph }
import random
import ../tests/graphs { graph_of, grid, ring, shuffled, wheel }
import ../tests/sites { town }
import ../tests/trip_lengths { carried_out, trips }

const default_edge_count = 100_000

// That's 10 seconds at the default size.
const time_per_edge = 100us

const starts_measured = 40

// A one-way ring doubles the mean trip, whatever the plan.
table Shape | max_growth: F64 {
  grid      | 1.5
  town      | 1.5
  ring      | 2.0
  path      | 1.0
  wheel     | 1.6
}

fn edges_of(shape: Shape, size: Size, edit rng: random.Rng) -> List<Edge> {
  match shape {
    :grid => grid((size / 2).isqrt() + 2, (size / 2).isqrt() + 2)
    :town => town((size * 5 / 9).isqrt() + 2, size / 50, edit rng)
    :ring => ring(size)
    :path => grid(1, size + 1)
    :wheel => wheel(size / 2)
  }
}

fn is_planned_well(title: Str, graph: Graph, max_growth: F64, limit: Duration) -> Bool {
  start = Clock.monotonic()
  plan = graph.plan_site()
  time = Clock.monotonic() - start

  step = graph.node_count.ceil_div(starts_measured)
  today = trips(graph, step)
  planned = trips(carried_out(graph, plan), step)
  growth = planned.mean() / today.mean()
  Console.print(
    "{title}: {graph.edges.size} edges in {time.ms()} ms, mean trip x{growth.to_fixed(2)}"
  )
  time <= limit and planned.count == today.count and growth <= max_growth
}

fn main() -> u8 {
  size = match Env.args() {
    [] => default_edge_count
    [arg] => arg.to_int() else return 2
    else => return 2
  }

  var rng = random.new(7)
  for shape in Shape.all {
    in_order = graph_of(edges_of(shape, size, edit rng))
    for (order, graph) in [("in order", in_order), ("shuffled", shuffled(in_order, edit rng))] {
      if not is_planned_well(
        "{shape.name}, {order}",
        graph,
        shape.max_growth,
        time_per_edge * size,
      ) {
        Log.line("the plan for {shape.name} is wrong or slow")
        return 1
      }
    }
  }

  0
}
