// Builds the awkward graphs that large.stet tries. Each `size` is a rough number of edges.
import orient { Edge }
import random
import ../tests/graphs { either_way, grid, ring }

// As deep as a search can go, with each edge written either way.
pub fn mixed_ring(size: Size, edit rng: random.Rng) -> List<Edge> {
  ring(size).map(edge => either_way(edge, edit rng))
}

// A square grid, with each edge written either way.
pub fn mixed_grid(size: Size, edit rng: random.Rng) -> List<Edge> {
  width = (size / 2).isqrt()
  grid(width, width).map(edge => either_way(edge, edit rng))
}

// A ring with random edges across it, a quarter of which are fixed.
pub fn crossed_ring(size: Size, edit rng: random.Rng) -> List<Edge> {
  node_count = size / 4
  ring(node_count) + List.filled_by(3 * node_count, _ => Edge {
    from: rng.below(node_count),
    to: rng.below(node_count),
    is_fixed: rng.below(4) == 0,
  })
}

// Two nodes start with all the load.
pub fn hubs(size: Size) -> List<Edge> { List.filled_by(size, i => Edge.free(2 + i / 2, i % 2)) }

// Low-numbered nodes have far more edges, so the loads end up at many levels.
pub fn skewed(size: Size, edit rng: random.Rng) -> List<Edge> {
  node_count = size / 8
  ring(node_count) + List.filled_by(7 * node_count, _ => {
    Edge.free(mostly_low(node_count, edit rng), mostly_low(node_count, edit rng))
  })
}

fn mostly_low(node_count: Int, edit rng: random.Rng) -> Int {
  rng.below(1 + rng.below(1 + rng.below(node_count)))
}

pub fn clique(size: Size) -> List<Edge> {
  var edges = List<Edge>()
  for b in 0..size.isqrt() {
    for a in 0..b { edges.push(Edge.free(a, b)) }
  }

  edges
}

// Paths of every length, each of which has to be reversed from end to end.
pub fn comb(size: Size) -> List<Edge> {
  var edges = List<Edge>(), first = 0
  for length in 1..size.isqrt() {
    for node in first..first + length { edges.push(Edge.free(node, node + 1)) }
    edges.push(Edge.fixed(first, first + length))
    first += length + 1
  }

  edges
}

// A long strip, with extra load to carry along it.
pub fn corridor(size: Size) -> List<Edge> {
  width = size.isqrt() / 8
  length = size / (2 * width)
  last = width * length - 1
  grid(width, length) + List.filled_by(length, i => Edge.fixed(0, last - i % (width * width)))
}

// Busy nodes at the ends of tails of every length, and room only in the tangle that those hang
// from. A search from the busy nodes fills the tangle from the shortest tails alone.
pub fn tails(size: Size, edit rng: random.Rng) -> List<Edge> {
  core = size / 4
  var edges = List.filled_by(3 * core / 2, _ => Edge.free(rng.below(core), rng.below(core)))
  var next = core
  for length in 1..size.isqrt() {
    var previous = rng.below(core)
    for _ in 0..length {
      edges.extend([Edge.free(previous, next), Edge.fixed(0, next)])
      previous = next
      next += 1
    }

    edges.push(Edge.fixed(0, previous))
  }

  edges
}

// A chain of thick links, whose nodes get busier along it.
pub fn stairs(size: Size) -> List<Edge> {
  var edges = List<Edge>()
  for node in 1..size.isqrt() {
    edges.extend(List.filled(node + 1, Edge.free(node - 1, node)))
  }

  edges
}

// A grid whose edges are all written toward the middle. The shortest paths to its rim get in each
// other's way, though there's room for many longer ones.
pub fn funnel(size: Size) -> List<Edge> {
  width = (size / 2).isqrt()
  grid(width, width).map(edge => {
    place = if edge.to == edge.from + 1 { edge.to % width } else { edge.to / width }
    if place < width / 2 { edge } else { Edge.free(edge.to, edge.from) }
  })
}

// A chain of equally thick links, all written the same way.
pub fn cable(size: Size) -> List<Edge> {
  side = size.isqrt()
  List.filled_by(side * side, i => Edge.free(i / side, i / side + 1))
}
