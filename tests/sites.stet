// Sample sites, and a measure of their trips, for the tests and the scripts.
import orient { Edge, Graph, SitePlan }
import random

pub fn graph_of(take edges: List<Edge>) -> Graph {
  var node_count = 0
  for edge in edges { node_count = max(node_count, max(edge.from, edge.to) + 1) }
  Graph.new(node_count, edges) catch e { panic("{e}") }
}

pub fn grid(width: Int, length: Int) -> List<Edge> {
  var edges = List<Edge>()
  for node in 0..width * length {
    if node % width > 0 { edges.push(Edge.free(node - 1, node)) }
    if node >= width { edges.push(Edge.free(node - width, node)) }
  }

  edges
}

pub fn ring(size: Size) -> List<Edge> { List.filled_by(size, i => Edge.free(i, (i + 1) % size)) }

// A ring, and a hub that's joined to all of it.
pub fn wheel(size: Size) -> List<Edge> {
  ring(size) + List.filled_by(size, i => Edge.free(i, size))
}

// A square grid with a tenth of its edges removed, a tenth of the rest fixed, and some dead ends.
pub fn town(width: Int, dead_ends: Int, edit rng: random.Rng) -> List<Edge> {
  var edges = grid(width, width).map(edge => either_way(edge, edit rng))
  rng.shuffle(edit edges)
  edges.truncate(edges.size - edges.size / 10)
  for index in 0..edges.size / 10 { edges[index].is_fixed = true }
  corners = width * width
  for end in corners..corners + dead_ends { edges.push(Edge.free(rng.below(corners), end)) }
  edges
}

// Copies of one piece. Each joint leads from its `from` in one copy to its `to` in the next.
pub fn in_a_row(count: Int, piece: [Edge], joints: [Edge]) -> List<Edge> {
  size = graph_of(piece).node_count
  var edges = List<Edge>()
  for first in 0..count * size by size {
    edges.extend(piece.map(edge => moved(edge, first, first)))
    if first > 0 {
      edges.extend(joints.map(joint => moved(joint, first - size, first)))
    }
  }

  edges
}

fn moved(edge: Edge, from_by: Int, to_by: Int) -> Edge {
  Edge { ..edge, from: edge.from + from_by, to: edge.to + to_by }
}

// Floors that are grids, with staircases at two opposite corners and at each node of `more`.
pub fn building(floors: Int, width: Int, length: Int, more: [Int] = []) -> List<Edge> {
  corners: List<Int> = [0, width * length - 1]
  in_a_row(floors, grid(width, length), (corners + more).map(node => Edge.free(node, node)))
}

// Square grids, with a fixed edge from each one's last corner to the next one's first.
pub fn halls(count: Int, width: Int) -> List<Edge> {
  in_a_row(count, grid(width, width), [Edge.fixed(width * width - 1, 0)])
}

// Any building that short trips are promised for, with more staircases at random places.
pub fn random_building(more_staircases: Int, edit rng: random.Rng) -> List<Edge> {
  floors = mostly_small(5, 40, edit rng)
  width = mostly_small(2, 5, edit rng)
  length = mostly_small(50, 200, edit rng)
  building(floors, width, length, List.filled_by(more_staircases, _ => rng.below(width * length)))
}

// Any halls that short trips are promised for.
pub fn random_halls(edit rng: random.Rng) -> List<Edge> {
  halls(mostly_small(10, 100, edit rng), mostly_small(5, 20, edit rng))
}

// Halls that needn't be square, each with up to three fixed edges to the next, at random places.
pub fn irregular_halls(edit rng: random.Rng) -> List<Edge> {
  width = rng.between(2, 20)
  length = mostly_small(5, 20, edit rng)
  size = width * length
  doors = List.filled_by(rng.between(1, 3), _ => Edge.fixed(rng.below(size), rng.below(size)))
  in_a_row(mostly_small(10, 100, edit rng), grid(width, length), doors)
}

// Small sites are quicker to check, and leave a plan less room.
fn mostly_small(low: Int, high: Int, edit rng: random.Rng) -> Int {
  min(rng.between(low, high), rng.between(low, high))
}

fn either_way(edge: Edge, edit rng: random.Rng) -> Edge {
  if edge.is_fixed or rng.below(2) == 0 { edge } else { Edge.free(edge.to, edge.from) }
}

// The same site, with its nodes numbered and its edges ordered and written at random.
pub fn shuffled(graph: Graph, edit rng: random.Rng) -> Graph {
  var numbers = List.filled_by(graph.node_count, node => node)
  rng.shuffle(edit numbers)
  var edges = graph.edges.map(edge => {
    either_way(Edge { ..edge, from: numbers[edge.from], to: numbers[edge.to] }, edit rng)
  })

  rng.shuffle(edit edges)
  graph_of(edges)
}

// The same site, on nodes 0, `step`, twice that and so on. The nodes between them are unused.
pub fn spaced_out(graph: Graph, step: Int) -> Graph {
  edges = graph.edges.map(edge => Edge { ..edge, from: edge.from * step, to: edge.to * step })
  Graph.new(graph.node_count * step, edges) catch e { panic("{e}") }
}

// The site after the plan has been carried out.
pub fn carried_out(graph: Graph, plan: SitePlan) -> Graph {
  graph_of(List.filled_by(graph.edges.size, index => match plan.directions[index] {
    :one_way(arc) => Edge.fixed(arc.from, arc.to)
    :two_way => graph.edges[index]
  }))
}

pub data Trips { count: Int = 0, total: Int = 0, longest: Int = 0 }

pub fn Trips.mean(self) -> F64 { F64(@total) / F64(@count) }

// Measures the trips from every node, or with a larger step, from a sample of them.
pub fn trips(graph: Graph, step: Int = 1) -> Trips {
  var exits = List.filled(graph.node_count, List<Int>())
  for edge in graph.edges {
    exits[edge.from].push(edge.to)
    if not edge.is_fixed { exits[edge.to].push(edge.from) }
  }

  var all = Trips {}
  for start in 0..graph.node_count by step {
    var is_reached = List.filled(graph.node_count, false), queue = Deque<(Int, Int)>()
    is_reached[start] = true
    queue.push_back((start, 0))
    while queue.pop_front() is some((node, length)) {
      all.count += Int(node != start)
      all.total += length
      all.longest = max(all.longest, length)
      for next in exits[node] {
        if is_reached[next] { continue }
        is_reached[next] = true
        queue.push_back((next, length + 1))
      }
    }
  }

  all
}

// How many times longer the trips are in the plan than today.
pub data Growth { mean: F64, longest: F64 }

pub fn growth(graph: Graph, step: Int = 1) -> Growth {
  today = trips(graph, step)
  planned = trips(carried_out(graph, graph.plan_site()), step)
  if planned.count != today.count { panic("the plan lost a route") }
  Growth { mean: planned.mean() / today.mean(), longest: F64(planned.longest) / F64(today.longest) }
}

// The same, for the trips from about 50 nodes. They're at different places in each floor or hall.
pub fn sampled_growth(graph: Graph) -> Growth {
  var step = graph.node_count.ceil_div(50)
  while step.gcd(graph.node_count) > 1 { step += 1 }
  growth(graph, step)
}
