import orient { Arc, Edge, Graph, SitePlan }
import random
import ./graphs { each_graph, grid, random_graph, ring, spaced_out }
import ./model
import ./refusals { can_keep_reachable }
import ./sites { in_a_row }
import ./trip_lengths { carried_out }

// Reads edges such as "0-1, 1>2", of which the first is free and the second is fixed.
fn site(node_count: Size, edges: Str) -> Graph {
  Graph.new(node_count, edges.split(',').map(edge => {
    ends = edge.trim().replace(">", "-").split('-').filter_map(end => end.to_int())
    Edge { from: ends[0], to: ends[1], is_fixed: edge.has('>') }
  }))
}

fn shown(plan: SitePlan) -> Text {
  plan.directions
    .map(direction => match direction {
      :one_way(arc) => "{arc.from}>{arc.to}"
      :two_way => "two-way"
    })
    .join(", ")
}

test "a dead end stays two-way, where the reachability goal refuses it" {
  graph = site(5, "0>1, 2-1, 0-2, 2-3, 3-4")
  plan = graph.plan_site()
  expect shown(plan) == "0>1, 1>2, 2>0, two-way, two-way"
  expect plan.zones == [[0, 1, 2, 3, 4]]
  expect graph.keep_reachable() fails :bridge(_)
}

test "an edge that isn't a bridge stays two-way if the way around leaves its zone" {
  plan = site(3, "0-1, 0>2, 1>2").plan_site()
  expect shown(plan) == "two-way, 0>2, 1>2"
  expect plan.zones == [[0, 1], [2]]
}

test "each zone is planned, and they're listed by their lowest nodes" {
  plan = site(7, "0>2, 4-2, 0-4, 5>3, 6-3, 5-6, 4>5").plan_site()
  expect shown(plan) == "0>2, 2>4, 4>0, 5>3, 3>6, 6>5, 4>5"
  expect plan.zones == [[0, 2, 4], [1], [3, 5, 6]]
}

test "a loop gets a direction, and so does an edge beside a fixed one" {
  plan = site(3, "0>1, 0-1, 1-1, 1-2").plan_site()
  expect shown(plan) == "0>1, 1>0, 1>1, two-way"
  expect plan.zones == [[0, 1, 2]]
}

test "an edge that's the only way back points back" {
  plan = site(4, "0>1, 1>2, 0>3, 3>2, 0-2").plan_site()
  expect shown(plan) == "0>1, 1>2, 0>3, 3>2, 2>0"
  expect plan.zones == [[0, 1, 2, 3]]
}

test "with no edges, each node is a zone" {
  expect Graph.new(0, []).plan_site() == SitePlan { directions: [], zones: [] }
  expect Graph.new(2, []).plan_site() == SitePlan { directions: [], zones: [[0], [1]] }
}

test "each unused node is a zone, in its place among the others" {
  plan = site(10, "7>2, 9-2, 7-9, 9-4").plan_site()
  expect shown(plan) == "7>2, 2>9, 9>7, two-way"
  expect plan.zones == [[0], [1], [2, 4, 7, 9], [3], [5], [6], [8]]
}

test "unused nodes between a grid's own don't change its directions" {
  plain = Graph.new(100, grid(10, 10))
  sparse = spaced_out(plain, 7)
  plan = sparse.plan_site()
  expect sparse.node_count == 700 and plan.zones.size == 601
  expect carried_out(sparse, plan).edges
    == spaced_out(carried_out(plain, plain.plan_site()), 7).edges
}

test "a ring goes the way of its fixed edge, though that's the long way from entrance to exit" {
  var piece = ring(20)
  piece[0] = Edge.fixed(1, 0)
  door = Edge.fixed(1, 0)
  graph = Graph.new(200, in_a_row(10, piece, [door]))
  plan = graph.plan_site()
  backward = ring(20).map(edge => Edge.fixed(edge.to, edge.from))
  expect carried_out(graph, plan).edges == in_a_row(10, backward, [door])
  expect plan.zones.size == 10 and not plan.directions.has(:two_way)
}

test "a site whose plan has been carried out gets the same plan again" {
  graph = Graph.new(101, grid(10, 10) + [Edge.free(0, 100)])
  plan = graph.plan_site()
  expect plan.directions.map(direction => direction is :two_way)
    == List.filled_by(181, i => i == 180)
  expect carried_out(graph, plan).plan_site() == plan
}

fn check_against_the_model(graph: Graph) {
  plan = graph.plan_site()
  expect plan.directions.size == graph.edges.size
  var arcs = List<Arc>()
  for index, edge in graph.edges {
    direction = plan.directions[index]
    expect (direction is :two_way) == model.needs_both_ways(graph, index)
    match direction {
      :one_way(arc) => {
        expect model.directions(edge).has(arc)
        arcs.push(arc)
      }
      :two_way => arcs.extend(model.directions(edge))
    }
  }

  expect model.routes(graph.node_count, arcs) == model.routes_today(graph)
  expect plan.zones == model.zones(graph)
  expect can_keep_reachable(graph) == (plan.zones.size <= 1 and not plan.directions.has(:two_way))
}

test "every site of three nodes and up to three edges" {
  each_graph(3, 3, graph => check_against_the_model(graph))
}

test "small random sites" (seed: u32) {
  var rng = random.new(seed)
  check_against_the_model(random_graph(edit rng, 1 + rng.below(6), rng.below(11)))
}

test "sparse random sites, with many zones and dead ends" {
  var rng = random.new(1)
  for _ in 0..300 {
    node_count = 4 + rng.below(12)
    check_against_the_model(random_graph(edit rng, node_count, node_count + rng.below(node_count)))
  }
}
