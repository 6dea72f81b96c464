// A breadth-first search over edges that have been given their directions.

import ../orient { Arc }
import ./links { Links }

// Whether to follow each arc the way that it points, or backward.
pub type Heading = along | against

// Returns the edge by which each node other than `start` was first reached, in that order.
pub fn search(
  node_count: Size,
  links: Links,
  arcs: [Arc],
  start: Int,
  heading: Heading,
) -> List<Int> {
  var is_reached = List.filled(node_count, false), edges = List<Int>()
  var queue: List<Int> = [start], next = 0
  is_reached[start] = true
  while queue.get(next) is some(node) {
    next += 1
    for link in links.all(node) {
      if not is_reached[link.neighbor] and (arcs[link.edge].from == node) == (heading is :along) {
        is_reached[link.neighbor] = true
        queue.push(link.neighbor)
        edges.push(link.edge)
      }
    }
  }

  edges
}
