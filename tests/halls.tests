import orient { Arc, Edge }
import random
import ./bounds
import ./graphs { graph_of, numberings, ring, shuffled }
import ./sites { halls, in_a_row, irregular_halls, random_halls }
import ./trip_lengths { carried_out, growth, sampled_growth, trips }

test "ten halls of 5 by 5 are ten zones, all one-way, with short trips" {
  graph = graph_of(halls(10, 5))
  expect graph.edges.size == 409 and trips(graph).mean().to_fixed(2) == "27.78"
  plan = graph.plan_site()
  expect plan.zones == List.filled_by(10, hall => List.filled_by(25, node => 25 * hall + node))
  expect not plan.directions.has(:two_way)
  for index, edge in graph.edges {
    if edge.is_fixed {
      expect plan.directions[index] == :one_way(Arc { from: edge.from, to: edge.to })
    }
  }

  expect growth(graph).mean <= bounds.halls
}

test "the mean trip grows by at most half in thirty halls of 10 by 10" {
  var rng = random.new(1)
  edges = halls(30, 10)
  expect edges.size == 5_429 and trips(graph_of(edges)).mean().to_fixed(2) == "184.21"
  expect growth(each(numberings(edges, edit rng))).mean <= bounds.halls
}

test "the mean trip grows by at most half in a hundred halls of 20 by 20" {
  set_time_limit(120s)
  var rng = random.new(1)
  edges = halls(100, 20)
  expect edges.size == 76_099
  expect sampled_growth(each(numberings(edges, edit rng))).mean <= bounds.halls
}

test "the mean trip grows by at most half in a hundred halls of 10 by 10, in many numberings" {
  var rng = random.new(each(0..10))
  expect sampled_growth(shuffled(graph_of(halls(100, 10)), edit rng)).mean <= bounds.halls
}

test "the mean trip grows by at most half in halls of any size, wherever their doors are" {
  set_time_limit(120s)
  var rng = random.new(each(0..10))
  edges = each(random_halls(edit rng), irregular_halls(edit rng))
  expect sampled_growth(each(numberings(edges, edit rng))).mean <= bounds.halls
}

test "in a row of rings, each goes the short way from its entrance to its exit" {
  var rng = random.new(each(0..10))
  count = rng.between(20, 40)
  edges = ring(rng.between(40, 150))
  door = Edge.fixed(rng.between(1, edges.size / 4), 0)
  by_hand = graph_of(in_a_row(count, edges.map(edge => Edge.fixed(edge.from, edge.to)), [door]))
  graph = each(numberings(in_a_row(count, edges, [door]), edit rng))
  expect trips(carried_out(graph, graph.plan_site())).mean()
    <= bounds.rings_against_short_way * trips(by_hand).mean()
}
