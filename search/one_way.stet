// Chooses directions that keep everything reachable, in one depth-first search from node 0.
//
// Each free edge points the way that the search first meets it: down to a new node, or back up to
// an ancestor. A *branch* is a node and all that the search found from it. When a finished branch
// has no way out, the edge that led into it is turned around, which leaves fixed edges as the only
// way in. That can fail in two ways: the edge is fixed, or there is no other way in.

import ../orient { Arc, Edge }
import ./links { Links }

// A set of nodes is given as a flag for each node.
pub type Outcome = oriented | bridge(Int, List<Bool>) | no_way_out(List<Bool>)

// A node on the search's current path, and what's known so far about its branch.
type Visit {
  node: Int,
  // The edge that led here. Node 0 has none.
  entrance: Int?,
  exits_tried: Int = 0,
  // The lowest rank of the node itself and of any node that an edge from the branch leads to.
  lowest_rank: Int,
  // How many more fixed edges enter the branch than leave it.
  fixed_surplus: Int,
}

const unvisited = -1

// `arcs` has to start with each edge as it was written.
pub fn search(node_count: Size, edges: [Edge], links: Links, edit arcs: [Arc]) -> Outcome {
  if node_count == 0 { return :oriented }

  // A node's rank is the number of nodes that were visited before it.
  var ranks = List.filled(node_count, unvisited), visited = 1, path = List<Visit>()
  ranks[0] = 0
  var visit = Visit {
    node: 0,
    entrance: none,
    lowest_rank: 0,
    fixed_surplus: links.fixed_surplus(0),
  }

  loop {
    if links.exits(visit.node).get(visit.exits_tried) is some(link) {
      visit.exits_tried += 1
      rank = ranks[link.neighbor]
      if rank == unvisited {
        arcs[link.edge] = Arc { from: visit.node, to: link.neighbor }
        path.push(visit)
        visit = Visit {
          node: link.neighbor,
          entrance: link.edge,
          lowest_rank: visited,
          fixed_surplus: links.fixed_surplus(link.neighbor),
        }

        ranks[link.neighbor] = visited
        visited += 1
      } else if rank < ranks[visit.node] and link.edge != visit.entrance {
        arcs[link.edge] = Arc { from: visit.node, to: link.neighbor }
        visit.lowest_rank = min(visit.lowest_rank, rank)
      }

      continue
    }

    entrance = visit.entrance else break
    var parent = path.pop() else panic("a node with an entrance has a parent")
    if visit.lowest_rank == ranks[visit.node] {
      if edges[entrance].is_fixed { return :no_way_out(branch(ranks, visit.node)) }

      // No fixed edge leaves the branch, so its surplus is the number that enter it.
      if visit.fixed_surplus == 0 { return :bridge(entrance, branch(ranks, visit.node)) }
      arcs[entrance] = Arc { from: visit.node, to: parent.node }
    }

    parent.lowest_rank = min(parent.lowest_rank, visit.lowest_rank)
    parent.fixed_surplus += visit.fixed_surplus
    visit = parent
  }

  if visited < node_count { :no_way_out(branch(ranks, 0)) } else { :oriented }
}

// Flags the branch of the node that the search has just finished.
fn branch(ranks: [Int], node: Int) -> List<Bool> { ranks.map(rank => rank >= ranks[node]) }
