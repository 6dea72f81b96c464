// Fails if the way that a site is numbered makes its plan slow.
import orient { Edge, Graph }
import random
import ../tests/graphs { graph_of, grid, ring, shuffled, spaced_out, wheel }
import ../tests/sites { town }
import ../tests/trip_lengths { trips }

// That's a second for a million.
const time_per_node = 1us

// How many times longer a site may take when it's shuffled.
const max_slowdown = 3

fn plans_a_grid_among(node_count: Int) -> Bool {
  step = node_count / 100
  graph = spaced_out(graph_of(grid(10, 10)), step)
  plan = graph.plan_site()
  one_way = plan.directions.filter_map(direction => match direction {
    :one_way(arc) => Edge.fixed(arc.from / step, arc.to / step)
    :two_way => none
  })

  planned = trips(graph_of(one_way))
  one_way.size == 180
    and plan.zones.size == node_count - 99
    and planned.count == 100 * 99
    and planned.mean() <= 10.0
    and planned.longest <= 27
    and is_fast("a grid among {node_count} nodes", graph, () => time_per_node * node_count)
}

// A site takes about as long in any numbering as in order, plus a little for each node.
fn is_fast_in_any_numbering(title: Str, in_order: Graph, edit rng: random.Rng) -> Bool {
  mixed = shuffled(in_order, edit rng)
  sparse = spaced_out(mixed, rng.between(10, 30))
  is_fast("{title}, shuffled", mixed, () => time_to_plan(in_order) * max_slowdown)
    and is_fast("{title}, shuffled among {sparse.node_count} nodes", sparse, () => {
      time_to_plan(in_order) * max_slowdown + time_per_node * sparse.node_count
    })
}

fn time_to_plan(graph: Graph) -> Duration {
  start = Clock.monotonic()
  plan = graph.plan_site()
  time = Clock.monotonic() - start
  if plan.zones.is_empty() { panic("every site here has nodes") }
  time
}

// Other work on the machine can hold up a call, so one that seems slow is tried again.
const tries = 3

fn is_fast(title: Str, graph: Graph, time_allowed: fn() -> Duration) -> Bool {
  for _ in 0..tries {
    limit = time_allowed()
    time = time_to_plan(graph)
    Console.print("{title}: {time.ms()} ms, with {limit.ms()} ms allowed")
    if time <= limit { return true }
  }

  false
}

fn main() -> u8 {
  if not plans_a_grid_among(1_000_000) or not plans_a_grid_among(10_000_000) {
    Log.line("the plan for a grid among unused nodes is wrong or slow")
    return 1
  }

  var rng = random.new(7)
  samples = [
    ("ring", ring(100_000)),
    ("corridor", grid(rng.between(2, 5), 10_000)),
    ("town", town(150, 1_000, edit rng)),
    ("wheel", wheel(20_000)),
  ]

  for (title, edges) in samples {
    if not is_fast_in_any_numbering(title, graph_of(edges), edit rng) {
      Log.line("its numbering makes the plan for a {title} slow")
      return 1
    }
  }

  0
}
