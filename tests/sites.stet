// Builds towns, buildings and rows of halls, which README.md describes.
import orient { Edge }
import random
import ./graphs { either_way, graph_of, grid }

// A square grid with a tenth of its edges removed, a tenth of the rest fixed, and some dead ends.
pub fn town(width: Int, dead_ends: Int, edit rng: random.Rng) -> List<Edge> {
  var edges = grid(width, width).map(edge => either_way(edge, edit rng))
  rng.shuffle(edit edges)
  edges.truncate(edges.size - edges.size / 10)
  for index in 0..edges.size / 10 { edges[index].is_fixed = true }
  corners = width * width
  for end in corners..corners + dead_ends { edges.push(Edge.free(rng.below(corners), end)) }
  edges
}

// Copies of one piece. Each joint leads from its `from` in one copy to its `to` in the next.
pub fn in_a_row(count: Int, piece: [Edge], joints: [Edge]) -> List<Edge> {
  size = graph_of(piece).node_count
  var edges = List<Edge>()
  for first in 0..count * size by size {
    edges.extend(piece.map(edge => moved(edge, first, first)))
    if first > 0 {
      edges.extend(joints.map(joint => moved(joint, first - size, first)))
    }
  }

  edges
}

fn moved(edge: Edge, from_by: Int, to_by: Int) -> Edge {
  Edge { ..edge, from: edge.from + from_by, to: edge.to + to_by }
}

// Floors that are grids, with staircases at two opposite corners and at each node of `more`.
pub fn building(floors: Int, width: Int, length: Int, more: [Int] = []) -> List<Edge> {
  corners: List<Int> = [0, width * length - 1]
  in_a_row(floors, grid(width, length), (corners + more).map(node => Edge.free(node, node)))
}

// Square grids, with a fixed edge from each one's last corner to the next one's first.
pub fn halls(count: Int, width: Int) -> List<Edge> {
  in_a_row(count, grid(width, width), [Edge.fixed(width * width - 1, 0)])
}

// Any town of that width that short trips are promised for.
pub fn random_town(width: Int, edit rng: random.Rng) -> List<Edge> {
  town(width, rng.between(20, 30), edit rng)
}

// Any building that short trips are promised for, with more staircases at random places.
pub fn random_building(more_staircases: Int, edit rng: random.Rng) -> List<Edge> {
  floors = mostly_small(5, 40, edit rng)
  width = mostly_small(2, 5, edit rng)
  length = mostly_small(50, 200, edit rng)
  building(floors, width, length, List.filled_by(more_staircases, _ => rng.below(width * length)))
}

// Any halls that short trips are promised for.
pub fn random_halls(edit rng: random.Rng) -> List<Edge> {
  halls(mostly_small(10, 100, edit rng), mostly_small(5, 20, edit rng))
}

// Halls that needn't be square, each with up to three fixed edges to the next, at random places.
pub fn irregular_halls(edit rng: random.Rng) -> List<Edge> {
  width = rng.between(2, 20)
  length = mostly_small(5, 20, edit rng)
  size = width * length
  doors = List.filled_by(rng.between(1, 3), _ => Edge.fixed(rng.below(size), rng.below(size)))
  in_a_row(mostly_small(10, 100, edit rng), grid(width, length), doors)
}

// Small sites are quicker to check, and leave a plan less room.
fn mostly_small(low: Int, high: Int, edit rng: random.Rng) -> Int {
  min(rng.between(low, high), rng.between(low, high))
}
