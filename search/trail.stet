// A breadth-first search over edges that have been given their directions.

import ../orient { Arc }
import ./links { Links }

// Whether to follow each arc the way that it points, or backward.
pub type Heading = along | against

// `edges` has the edge by which each node other than the start was first reached, in that order.
pub data Trail { is_reached: List<Bool>, edges: List<Int> }

pub fn search(
  node_count: Size,
  links: Links,
  arcs: [Arc],
  start: Int,
  heading: Heading,
  can_use: fn(Int) -> Bool,
) -> Trail {
  var is_reached = List.filled(node_count, false), edges = List<Int>()
  var queue: List<Int> = [start], next = 0
  is_reached[start] = true
  while queue.get(next) is some(node) {
    next += 1
    for link in links.all(node) {
      if is_reached[link.neighbor] or not can_use(link.edge) { continue }
      if (arcs[link.edge].from == node) == (heading is :along) {
        is_reached[link.neighbor] = true
        queue.push(link.neighbor)
        edges.push(link.edge)
      }
    }
  }

  Trail { is_reached, edges }
}
