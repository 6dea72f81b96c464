// Finds all the nodes that one node could pass load to, by a breadth-first search.

import ../../orient { Arc, Graph, members, passing_goes_on, passing_starts, passing_stays_inside }
import ../links { Links, has_link }

// Returns those nodes in rising order, with the giver among them.
pub fn search(links: Links, arcs: [Arc], giver: Int) -> List<Int> {
  spec graph = links.graph
  proved require graph.is_orientation(arcs), graph.has_node(giver)
  claim graph.is_crowd_of(arcs, giver, result) and result.has(giver)
  claim graph.is_closed(arcs, result)
  claim never panics
  claim terminates

  var is_reached = List.filled(links.graph.node_count, false), queue: List<Int> = [giver], next = 0
  is_reached[giver] = true
  proof passing_starts(graph, arcs, giver)
  while next < queue.size {
    invariant is_under_way(graph, arcs, giver, is_reached, queue, next)
    decreases is_reached.count(flag => not flag) + queue.size - next

    node = queue[next]
    spec work = is_reached.count(flag => not flag) + queue.size
    for at, link in links.free(node) {
      invariant is_under_way(graph, arcs, giver, is_reached, queue, next)
      invariant queue.get(next) == node and is_reached.count(flag => not flag) + queue.size == work
      invariant every earlier in links.free_at(node)[..at] {
        arcs[earlier.edge].to != node or is_reached[earlier.neighbor]
      }

      if not is_reached[link.neighbor] and arcs[link.edge].to == node {
        proof passing_goes_on(graph, arcs, giver, link.edge)
        is_reached[link.neighbor] = true
        queue.push(link.neighbor)
      }
    }

    prove every edge, arc in arcs {
      if arc.to == node and not graph.edges[edge].is_fixed { is_reached[arc.from] }
    } by {
      prove graph.is_free_between(edge, node, arc.from)
      prove has_link(links.free_at(node), edge, arc.from)
    }

    next += 1
  }

  nodes = members(is_reached)
  proof passing_stays_inside(graph, arcs, giver, nodes)
  nodes
}

// Whether the queue has just the nodes that are reached, the giver could pass load to each, and the
// search has gone on from the first `done` of them.
spec fn is_under_way(
  graph: Graph,
  arcs: [Arc],
  giver: Int,
  is_reached: [Bool],
  queue: [Int],
  done: Int,
) -> Bool {
  is_reached.size == graph.node_count
    and graph.is_orientation(arcs)
    and is_reached.get(giver) == true
    and 0 <= done <= queue.size
    and (every node in queue {
      is_reached.get(node) == true and graph.can_pass_load(arcs, giver, node)
    })
    and (every node, flag in is_reached { not flag or queue.has(node) })
    and every edge, arc in arcs {
      if queue[..done].has(arc.to) and not graph.edges[edge].is_fixed { is_reached[arc.from] }
    }
}
