// Chooses directions that keep everything reachable, in one depth-first search from node 0.
//
// Each free edge points the way that the search first meets it: down to a new node, or back up to
// an ancestor. A *branch* is a node and all that the search found from it. When a finished branch
// has no way out, the edge that led into it is turned around, which leaves fixed edges as the only
// way in. That can fail in two ways: the edge is fixed, or there is no other way in.

part proofs/one_way_path

import ../orient { Arc, Graph }
import ./links { Link, Links }

// A set of nodes is given as a flag for each node.
pub type Outcome = oriented(List<Arc>) | bridge(Int, List<Bool>) | no_way_out(List<Bool>)

// A node on the search's current path, and what's known so far about its branch.
type Visit {
  node: Int,
  // The edge that led here. Node 0 has none.
  entrance: Int?,
  exits_tried: Int = 0,
  // The lowest rank of the node itself and of any node that an edge from the branch leads to.
  lowest_rank: Int,
  // How many more fixed edges enter the branch than leave it.
  fixed_surplus: Int,
}

const unvisited = -1

type Search {
  links: read Links,
  arcs: List<Arc>,
  // A node's rank is the number of nodes that were visited before it.
  ranks: List<Int>,
  visited: Int,
  // The visits that led to the current one, from node 0's down.
  path: List<Visit>,
  visit: Visit,
}

pub fn search(links: Links) -> Outcome {
  claim if result is :oriented(arcs) { links.graph.is_orientation(arcs) }
  claim never panics
  claim terminates

  graph = links.graph
  if graph.node_count == 0 { return :oriented([]) }

  var state = Search.new(links)
  loop {
    invariant state.links == links and state.is_on_a_path()
    decreases (graph.node_count - state.visited, state.path.size, state.exits_left())

    if links.exits(state.visit.node).get(state.visit.exits_tried) is some(link) {
      if state.ranks[link.neighbor] == unvisited { state.descend(link) } else { state.pass(link) }
      continue
    }

    entrance = state.visit.entrance else break
    prove state.path.size > 0 and state.leads_down(state.path[state.path.size - 1], state.visit)
    if state.is_shut_in() {
      if graph.edges[entrance].is_fixed { return :no_way_out(state.branch()) }

      // No fixed edge leaves the branch, so its surplus is the number that enter it.
      if state.visit.fixed_surplus == 0 { return :bridge(entrance, state.branch()) }
    }

    state.finish(entrance)
  }

  if state.visited < graph.node_count { return :no_way_out(state.branch()) }
  :oriented(take state.arcs)
}

fn Search.new(links: Links) -> Search {
  proved require links.graph.node_count > 0
  claim result.links == links and result.is_on_a_path()

  var ranks = List.filled(links.graph.node_count, unvisited)
  proof surplus_of_a_new_rank(links.graph, ranks, 0, 0)
  ranks[0] = 0
  visit = Visit { node: 0, entrance: none, lowest_rank: 0, fixed_surplus: links.fixed_surplus(0) }
  Search { links, arcs: links.graph.as_written(), ranks, visited: 1, path: [], visit }
}

// Goes down the next exit, which leads to a new node.
fn Search.descend(edit self, link: Link) {
  proved require @is_on_a_path(), @is_next_exit(link), @ranks[link.neighbor] == unvisited
  claim @links == old @links and @is_on_a_path() and @visited == old @visited + 1

  proof surplus_of_a_new_rank(@links.graph, @ranks, link.neighbor, @visited)
  @visit.exits_tried += 1
  @arcs[link.edge] = Arc { from: @visit.node, to: link.neighbor }
  @path.push(@visit)
  @visit = Visit {
    node: link.neighbor,
    entrance: link.edge,
    lowest_rank: @visited,
    fixed_surplus: @links.fixed_surplus(link.neighbor),
  }

  @ranks[link.neighbor] = @visited
  @visited += 1
}

// Deals with the next exit, which leads to a node that has been visited.
fn Search.pass(edit self, link: Link) {
  proved require @is_on_a_path(), @is_next_exit(link), @ranks[link.neighbor] != unvisited
  claim @links == old @links and @is_on_a_path()
  claim @visited == old @visited and @path == old @path and @exits_left() < (old self).exits_left()

  @visit.exits_tried += 1
  rank = @ranks[link.neighbor]
  if rank < @ranks[@visit.node] and link.edge != @visit.entrance {
    @arcs[link.edge] = Arc { from: @visit.node, to: link.neighbor }
    @visit.lowest_rank = min(@visit.lowest_rank, rank)
  }
}

// Goes back up from a node whose exits have all been tried.
fn Search.finish(edit self, entrance: Int) {
  proved require @is_on_a_path(), @exits_left() == 0, @visit.entrance == entrance
  proved require if @is_shut_in() { not @links.graph.edges[entrance].is_fixed }
  claim @links == old @links and @is_on_a_path()
  claim @visited == old @visited and @path.size < old @path.size

  var parent = @path.pop() else never
  proof surpluses_add(@links.graph, @ranks, @rank(parent.node), @rank(@visit.node), @visited)
  if @is_shut_in() { @arcs[entrance] = Arc { from: @visit.node, to: parent.node } }
  parent.lowest_rank = min(parent.lowest_rank, @visit.lowest_rank)
  parent.fixed_surplus += @visit.fixed_surplus
  @visit = parent
}

// Whether the current branch has no way out so far, unless by its entrance.
fn Search.is_shut_in(self) -> Bool { @visit.lowest_rank == @ranks[@visit.node] }

// Flags the nodes of the current branch.
fn Search.branch(self) -> List<Bool> { @ranks.map(rank => rank >= @ranks[@visit.node]) }
