// Fails if the way that a site is numbered makes its plan wrong or slow.
import orient { Edge, Graph }
import random
import ../tests/bounds
import ../tests/graphs { graph_of, grid, ring, shuffled, spaced_out, wheel }
import ../tests/sites { town }
import ../tests/trip_lengths { trips }
import ./timing { Fault, on_time, timed }

// That's a second for a million.
const time_per_node = 1us

// How many times longer a site may take when it's shuffled.
const max_slowdown = 3

fn check_grid_among(node_count: Int) {
  title = "a grid among {node_count} nodes"
  step = node_count / 100
  graph = spaced_out(graph_of(grid(10, 10)), step)
  plan = graph.plan_site()
  one_way = plan.directions.filter_map(direction => match direction {
    :one_way(arc) => Edge.fixed(arc.from / step, arc.to / step)
    :two_way => none
  })

  if one_way.size != 180 { fail Fault.wrong("{title} has {one_way.size} one-way edges") }
  if plan.zones.size != node_count - 99 { fail Fault.wrong("{title} has {plan.zones.size} zones") }

  planned = trips(graph_of(one_way))
  if planned.count != 100 * 99 { fail Fault.wrong("{title} loses a route") }
  if planned.mean() > bounds.smallest_grid_mean or planned.longest > bounds.smallest_grid_longest {
    fail Fault.wrong("{title} has long trips")
  }

  check_speed(title, graph, () => time_per_node * node_count)
}

// A site takes about as long in any numbering as in order, plus a little for each node.
fn check_other_numberings(title: Str, in_order: Graph, edit rng: random.Rng) {
  mixed = shuffled(in_order, edit rng)
  sparse = spaced_out(mixed, rng.between(10, 30))
  check_speed("{title}, shuffled", mixed, () => time_to_plan(in_order) * max_slowdown)
  check_speed("{title}, shuffled among {sparse.node_count} nodes", sparse, () => {
    time_to_plan(in_order) * max_slowdown + time_per_node * sparse.node_count
  })
}

fn check_speed(title: Str, graph: Graph, time_allowed: fn() -> Duration) {
  plan = on_time(title, time_allowed, () => graph.plan_site())
  if plan.zones.is_empty() { fail Fault.wrong("{title} has no zones") }
}

fn time_to_plan(graph: Graph) -> Duration { timed(() => graph.plan_site()).time }

fn main() {
  check_grid_among(1_000_000)
  check_grid_among(10_000_000)

  var rng = random.new(7)
  samples = [
    ("ring", ring(100_000)),
    ("corridor", grid(rng.between(2, 5), 10_000)),
    ("town", town(150, 1_000, edit rng)),
    ("wheel", wheel(20_000)),
  ]

  for (title, edges) in samples { check_other_numberings(title, graph_of(edges), edit rng) }
}
