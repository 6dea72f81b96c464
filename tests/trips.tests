import orient { Edge }
import random
import ./bounds
import ./graphs { graph_of, grid, numberings, shuffled, wheel }
import ./sites { random_town, town }
import ./trip_lengths { carried_out, growth, trips }

test "the measure finds the long trips that the reachability goal leaves on a 20 by 20 grid" {
  graph = graph_of(grid(20, 20))
  today = trips(graph)
  expect today.mean().to_fixed(1) == "13.3" and today.longest == 38
  one_way = trips(graph_of(graph.keep_reachable().map(arc => Edge.fixed(arc.from, arc.to))))
  expect one_way.mean().to_fixed(1) == "73.7" and one_way.longest == 399
}

test "a 10 by 10 grid is all one-way, with short trips" {
  graph = graph_of(grid(10, 10))
  plan = graph.plan_site()
  expect plan.directions.size == 180 and not plan.directions.has(:two_way)
  expect plan.zones.size == 1
  planned = trips(carried_out(graph, plan))
  expect planned.count == 100 * 99
  expect planned.mean() <= bounds.smallest_grid_mean
    and planned.longest <= bounds.smallest_grid_longest
}

test "just a grid's 15 dead ends stay two-way" {
  plan = graph_of(grid(10, 10) + List.filled_by(15, i => Edge.free(100 + i, i))).plan_site()
  expect plan.directions.map(direction => direction is :two_way)
    == List.filled_by(195, i => i >= 180)
  expect plan.zones.size == 1
}

test "a square grid's trips grow by at most half, however it's written" {
  width = each(10..=30)
  var rng = random.new(width)
  edges = grid(width, width)
  grown = growth(each(numberings(edges, edit rng)))
  expect grown.mean <= bounds.grid and grown.longest <= bounds.grid
}

test "the smallest grid, which has the least room to spare, in many numberings" (seed: u32) {
  var rng = random.new(seed)
  grown = growth(shuffled(graph_of(grid(10, 10)), edit rng))
  expect grown.mean <= bounds.grid and grown.longest <= bounds.grid
}

test "a town's mean trip grows by at most half, however it's written" {
  width = each(20..=30)
  var rng = random.new(width)
  edges = random_town(width, edit rng)
  expect growth(each(numberings(edges, edit rng))).mean <= bounds.town
}

test "detours are small on other shapes too" {
  bricks =
    grid(20, 20).filter(edge => edge.to == edge.from + 1 or (edge.from + edge.from / 20) % 2 == 0)
  diagonals = grid(15, 14)
    .filter(edge => edge.to == edge.from + 1)
    .map(edge => Edge.free(edge.from, edge.to + 15))
  edges = each(grid(2, 100), grid(5, 60), bricks, grid(15, 15) + diagonals)
  var rng = random.new(1)
  expect growth(shuffled(graph_of(edges), edit rng)).mean <= bounds.grid
}

test "nobody is sent far around a wheel's rim" {
  grown = growth(graph_of(wheel(200)))
  expect grown.mean <= bounds.wheel and grown.longest <= bounds.wheel_longest
}

test "every piece of a site gets short trips" {
  far = grid(10, 10).map(edge => Edge.free(100 + edge.from, 100 + edge.to))
  link: List<Edge> = each([], [Edge.fixed(99, 100)], [Edge.free(99, 100)])
  grown = growth(graph_of(grid(10, 10) + far + link))
  expect grown.mean <= bounds.grid and grown.longest <= bounds.grid
}

test "the same graph always gets the same plan" {
  var rng = random.new(1)
  edges = town(20, 20, edit rng)
  expect graph_of(edges).plan_site() == graph_of(edges).plan_site()
}
