// Chooses directions that keep everything reachable, in one depth-first search from node 0.
//
// Each free edge points the way that the search first meets it: down to a new node, or back up to
// an ancestor. A *branch* is a node and all that the search found from it. When a finished branch
// has no way out, the edge that led into it is turned around, which leaves fixed edges as the only
// way in. That can fail in two ways: the edge is fixed, or there is no other way in. In the second
// case the edge is a bridge, and the caller may have the search keep it two-way and carry on.

part proofs/one_way_path, proofs/one_way_exits, proofs/one_way_routes, proofs/one_way_bridges

import ../../orient {
  Arc, Bridge, Graph, Obstacle, has_route, is_rising, members, empty_route, one_step, route_stays,
  routes_join,
}
import ../links { Link, Links }

// A node on the search's current path, and what's known so far about its branch.
type Visit {
  node: Int,
  // The edge that led here. Node 0 has none.
  entrance: Int?,
  exits_tried: Int = 0,
  // The lowest rank of the node itself and of any node that an edge from the branch leads to.
  lowest_rank: Int,
  // How many more fixed edges enter the branch than leave it.
  fixed_surplus: Int,
}

const unvisited = -1

type Search {
  links: read Links,
  arcs: List<Arc>,
  bridges: List<Int> = [],
  // A node's rank is the number of nodes that were visited before it.
  ranks: List<Int>,
  visited: Int,
  // The visits that led to the current one, from node 0's down.
  path: List<Visit>,
  visit: Visit,
}

// What's true between any two moves. Each part has a file in proofs/.
spec fn Search.is_sound(self) -> Bool { @is_on_a_path() and @knows_its_exits() and @has_its_ways() }

pub type AtBridge = refuse | keep_two_way

// An arc for each edge, and the edges that have to stay two-way whatever their arcs say.
pub data Found { arcs: List<Arc>, bridges: List<Int> }

pub fn search(links: Links, at_bridge: AtBridge) -> Found fails Obstacle {
  claim if succeeds {
    links.graph.is_orientation(result.arcs)
      and links.graph.is_all_reachable(result.arcs + crossings(links.graph, result.bridges))
      and every edge in result.bridges { is_real_bridge(links.graph, edge) }
  }

  claim if succeeds and at_bridge == :refuse { links.graph.is_all_reachable(result.arcs) }
  claim if fails :bridge(_) { at_bridge == :refuse }
  claim if fails :bridge(bridge) { links.graph.is_bridge(bridge) and not bridge.side.has(0) }
  claim if fails :no_way_out(group) { links.graph.has_no_way_out(group) }
  claim never panics
  claim terminates

  node_count = links.graph.node_count
  if node_count == 0 { return Found { arcs: [], bridges: [] } }

  var state = Search.new(links)
  loop {
    invariant state.links == links and state.is_sound()
    invariant every edge in state.bridges { is_real_bridge(links.graph, edge) }
    invariant at_bridge == :keep_two_way or state.bridges.is_empty()
    decreases (node_count - state.visited, state.path.size, state.exits_left())

    if links.exits(state.visit.node).get(state.visit.exits_tried) is some(link) {
      if state.ranks[link.neighbor] == unvisited { state.descend(link) } else { state.pass(link) }
      continue
    }

    entrance = state.visit.entrance else break
    if state.is_shut_in() {
      if at_bridge == :keep_two_way and state.is_only_way_in(entrance) {
        state.keep_two_way(entrance)
      } else {
        state.check_can_turn(entrance)
      }
    }

    state.finish(entrance)
  }

  if state.visited < node_count {
    group = state.branch()
    proof branch_is_shut(state, group)
    prove any node in 0..node_count { state.rank(node) == unvisited }
    fail :no_way_out(group)
  }

  proof ways_reach_everywhere(state)
  Found { arcs: take state.arcs, bridges: take state.bridges }
}

// Fails unless turning the entrance around would leave a way into the branch that's shut in.
fn Search.check_can_turn(self, entrance: Int) fails Obstacle {
  proved require @is_done_here(), @has_no_exit(), @visit.entrance == entrance
  claim if succeeds { @can_turn(entrance) }
  claim if fails :bridge(bridge) { @links.graph.is_bridge(bridge) and not bridge.side.has(0) }
  claim if fails :no_way_out(group) { @links.graph.has_no_way_out(group) }
  claim never panics

  is_fixed = @links.graph.edges[entrance].is_fixed
  if not is_fixed and @visit.fixed_surplus != 0 { return }

  branch = @branch()
  proof branch_is_shut(self, branch)
  if is_fixed { fail :no_way_out(branch) }
  proof surplus_counts_ways_in(self)
  fail :bridge(Bridge { edge: entrance, side: branch })
}

// Notes that the entrance of the branch that's shut in is a bridge.
fn Search.keep_two_way(edit self, entrance: Int) {
  proved require @is_sound(), @exits_left() == 0, @has_no_exit(), @visit.entrance == entrance
  proved require @links.graph.edges.get(entrance)?.is_fixed == false, @visit.fixed_surplus == 0
  claim self == Search { ..old self, bridges: @bridges } and @bridges == old @bridges + [entrance]
  claim @is_sound() and is_real_bridge(@links.graph, entrance)

  proof entrance_is_a_bridge(self, entrance)
  @bridges.push(entrance)
  proof sound_after_keeping(old self, self, entrance)
}

fn Search.new(links: Links) -> Search {
  proved require links.graph.node_count > 0
  claim result.links == links and result.is_sound()

  var ranks = List.filled(links.graph.node_count, unvisited)
  proof surplus_of_a_new_rank(links.graph, ranks, 0, 0)
  ranks[0] = 0
  visit = Visit { node: 0, entrance: none, lowest_rank: 0, fixed_surplus: links.fixed_surplus(0) }
  state = Search { links, arcs: links.graph.as_written(), ranks, visited: 1, path: [], visit }
  proof first_ways(state)
  state
}

// Goes down the next exit, which leads to a new node.
fn Search.descend(edit self, link: Link) {
  proved require @is_sound(), @is_next_exit(link), @ranks[link.neighbor] == unvisited
  claim @links == old @links and @is_sound()
  claim @visited == old @visited + 1

  proof surplus_of_a_new_rank(@links.graph, @ranks, link.neighbor, @visited)
  @visit.exits_tried += 1
  @arcs[link.edge] = Arc { from: @visit.node, to: link.neighbor }
  @path.push(@visit)
  @visit = Visit {
    node: link.neighbor,
    entrance: link.edge,
    lowest_rank: @visited,
    fixed_surplus: @links.fixed_surplus(link.neighbor),
  }

  @ranks[link.neighbor] = @visited
  @visited += 1
  prove @is_on_a_path()
  prove @knows_its_exits()
  proof ways_after_descent(old self, self, link)
}

// Deals with the next exit, which leads to a node that has been visited.
fn Search.pass(edit self, link: Link) {
  proved require @is_sound(), @is_next_exit(link), @ranks[link.neighbor] != unvisited
  claim @links == old @links and @is_sound()
  claim @visited == old @visited and @path == old @path and @exits_left() < (old self).exits_left()

  @visit.exits_tried += 1
  rank = @ranks[link.neighbor]
  if rank < @ranks[@visit.node] and link.edge != @visit.entrance {
    @arcs[link.edge] = Arc { from: @visit.node, to: link.neighbor }
    @visit.lowest_rank = min(@visit.lowest_rank, rank)
  }

  proof ways_after_passing(old self, self, link)
}

// Goes back up from a node whose exits have all been tried.
fn Search.finish(edit self, entrance: Int) {
  proved require @is_sound(), @exits_left() == 0, @visit.entrance == entrance
  proved require if @has_no_exit() { @can_turn(entrance) }
  claim @links == old @links and @is_sound()
  claim @visited == old @visited and @path.size < old @path.size

  var parent = @path.pop() else never
  proof surpluses_add(@links.graph, @ranks, @rank(parent.node), @rank(@visit.node), @visited)
  if @is_shut_in() { @arcs[entrance] = Arc { from: @visit.node, to: parent.node } }
  parent.lowest_rank = min(parent.lowest_rank, @visit.lowest_rank)
  parent.fixed_surplus += @visit.fixed_surplus
  @visit = parent

  // The visits above the parent keep their shares. Saying so saves the prover a long search.
  prove every depth in 0..@path.size {
    @visit_at(depth) == (old self).visit_at(depth)
      and @share_end(depth) == (old self).share_end(depth)
  }

  prove @is_on_a_path()
  proof exits_after_finishing(old self, self, entrance)
  proof ways_after_finishing(old self, self, entrance)
}

// Whether the current branch has no way out so far, unless by its entrance.
fn Search.is_shut_in(self) -> Bool { @visit.lowest_rank == @ranks[@visit.node] }

// Whether the entrance of a branch that's shut in is free, and no other edge leads in.
fn Search.is_only_way_in(self, entrance: Int) -> Bool {
  not @links.graph.edges[entrance].is_fixed and @visit.fixed_surplus == 0
}

// Returns the nodes of the current branch.
fn Search.branch(self) -> List<Int> {
  proved require @is_on_a_path()
  claim @is_branch(result)
  claim never panics

  first = @ranks[@visit.node]
  members(@ranks.map(rank => rank >= first))
}
