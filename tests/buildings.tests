import random
import ./bounds
import ./graphs { graph_of, numberings }
import ./sites { building, random_building }
import ./trip_lengths { growth, sampled_growth, trips }

test "five floors of 2 by 50 are one zone, and all one-way" {
  graph = graph_of(building(5, 2, 50))
  expect graph.edges.size == 748 and trips(graph).mean().to_fixed(2) == "31.76"
  plan = graph.plan_site()
  expect plan.zones.size == 1 and not plan.directions.has(:two_way)
}

test "the mean trip at most doubles in five floors of 2 by 50" {
  var rng = random.new(1)
  for graph in numberings(building(5, 2, 50), edit rng, shuffles: 20) {
    expect growth(graph).mean <= bounds.building
  }
}

test "the mean trip at most doubles in twelve floors of 2 by 200" {
  set_time_limit(120s)
  var rng = random.new(1)
  graphs = numberings(building(12, 2, 200), edit rng, shuffles: 20)
  in_order = graphs[0]
  expect in_order.edges.size == 7_198 and trips(in_order).mean().to_fixed(2) == "131.82"
  expect growth(in_order).mean <= bounds.building
  for graph in graphs[1..] { expect sampled_growth(graph).mean <= bounds.building }
}

test "the mean trip at most doubles in a tall building, and in one with wider floors" {
  set_time_limit(120s)
  (edges, edge_count) = each((building(40, 2, 200), 23_998), (building(10, 5, 100), 8_968))
  expect edges.size == edge_count
  var rng = random.new(1)
  expect sampled_growth(each(numberings(edges, edit rng))).mean <= bounds.building
}

test "the mean trip at most doubles in buildings of any size, with two staircases or more" {
  set_time_limit(120s)
  seed = each(0..24)
  var rng = random.new(seed)
  edges = random_building(if seed < 16 { 0 } else { 1 + seed % 2 }, edit rng)
  expect sampled_growth(each(numberings(edges, edit rng))).mean <= bounds.building
}

test "the mean trip at most doubles in buildings with square floors, or with very long ones" {
  set_time_limit(120s)
  var rng = random.new(each(0..3))
  side = rng.between(10, 30)
  (width, length) = each((side, side), (2, 50 * side))
  edges = building(rng.between(5, 10), width, length)
  expect sampled_growth(each(numberings(edges, edit rng))).mean <= bounds.building
}

// A fixed pattern of starts can keep landing on the same floors, at just a few lengths.
test "the mean trip at most doubles in six narrow floors of every length" {
  set_time_limit(120s)
  length = each(50..=200)
  expect sampled_growth(graph_of(building(6, 2, length))).mean <= bounds.building
}
