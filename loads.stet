// The second goal: the incoming edges are spread evenly. A node's load is the number of arcs that
// point to it, whether their edges are free or fixed.
part of orient

import ./search/loads/crowd
import ./search/loads/path_reversal

// An arc for each edge, and the load of each node.
pub data Spread { arcs: List<Arc>, loads: List<Int> }

// The most load that any one node may be given.
pub type Limit = Int where it >= 0

// Why a limit can't be met: these nodes have to take `forced` edges between them, which is more
// than `limit` each. Those are the edges with both ends among them, and the fixed edges that point
// in. The nodes are listed in rising order.
pub data Overload { nodes: List<Int>, forced: Int, limit: Int }

Overload is Shown {
  fn text(self) -> Text {
    edges = @forced.with_noun("edge")
    room = "{i128(@limit) * @nodes.size}".with_commas()
    "{describe(@nodes)} must take {edges}, but a limit of {@limit.with_commas()} each allows {room}"
  }
}

// Gives each edge a direction, so that the busiest node's load is as low as it can be, then the
// next busiest's, and so on. If the edges are that even as they're written, none is turned.
pub fn Graph.spread_load(self) -> Spread uses nothing {
  claim @is_even_spread(result) and @has_no_relief(result.arcs)

  // Whatever directions are chosen instead, someone is at least as busy as the busiest is here.
  claim every busy in result.loads { @must_exceed(busy - 1) } by {
    even_spread_is_lowest(self, result, busy - 1)
  }

  // The same goes for the next busiest, if the busiest are equal, and so on.
  claim @is_best_from_the_top(result.arcs) by { even_is_best_from_the_top(self, result.arcs) }

  claim if @is_most_even(@written()) { result.arcs == @written() }
  claim never panics
  claim terminates

  path_reversal.Balanced { spread, levels } = path_reversal.search(Links.new(self))
  proof levels_show_evenness(self, spread.arcs, levels)
  proof levels_leave_no_relief(self, spread.arcs, levels)
  spread
}

// Returns what `spread_load` does, unless some node's load has to be above the limit.
pub fn Graph.spread_load_within(self, limit: Limit) -> Spread fails Overload uses nothing {
  claim if succeeds { @is_even_spread(result) and result == @spread_load() }
  claim if succeeds {
    every node in 0..@node_count { load(result.arcs, node) <= limit }
  }

  claim if fails Overload(overload) { overload.limit == limit and @is_overload(overload) }

  // A refusal names a busiest node of the even spread, and just those that it could pass load to.
  claim if fails Overload(overload) { @is_crowd_of_a_busiest(@spread_load(), overload.nodes) }

  // Nobody is turned away whose limit could have been met.
  claim fails == @must_exceed(limit)
  claim never panics
  claim terminates

  spread = @spread_load()
  busiest = spread.loads.find_max_by(amount => amount) else return spread
  if spread.loads[busiest] <= limit { return spread }

  // The nodes that the busiest could pass load to are all within one of it, or it would have. And
  // they hold no edge that they could pass to anyone else.
  nodes = crowd.search(Links.new(self), spread.arcs, busiest)
  proof crowd_is_overloaded(self, spread.arcs, busiest, nodes, limit)
  fail Overload { nodes, forced: @count_forced(nodes), limit }
}

fn Graph.count_forced(self, nodes: [Int]) -> Int {
  proved require @is_node_set(nodes)
  claim result == @edges.count(edge => edge.is_forced_on(nodes))
  claim never panics

  var is_inside = List.filled(@node_count, false)
  for node in nodes { is_inside[node] = true }

  prove every node, flag in is_inside { flag == nodes.has(node) }
  @edges.count(edge => is_inside[edge.to] and (edge.is_fixed or is_inside[edge.from]))
}

pub spec fn load(arcs: [Arc], node: Int) -> Int { arcs.count(arc => arc.to == node) }

internal spec fn Graph.has_loads(self, arcs: [Arc], loads: [Int]) -> Bool {
  loads.size == @node_count and every node, amount in loads { amount == load(arcs, node) }
}

// The total amount by which the loads are above a mark.
pub spec fn Graph.excess(self, arcs: [Arc], mark: Int) -> Int {
  range_list(0, @node_count).sum(node => max(load(arcs, node) - mark, 0))
}

// Whether no other choice of directions puts less load above any mark.
pub spec fn Graph.is_most_even(self, arcs: [Arc]) -> Bool {
  every other: List<Arc>, mark: Int {
    if @is_orientation(other) { @excess(arcs, mark) <= @excess(other, mark) }
  }
}

pub spec fn Graph.count_with_load(self, arcs: [Arc], amount: Int) -> Int {
  range_list(0, @node_count).count(node => load(arcs, node) == amount)
}

// Whether two choices of directions give each load above the mark to as many nodes.
pub spec fn Graph.are_tied_above(self, arcs: [Arc], other: [Arc], mark: Int) -> Bool {
  every amount: Int {
    if amount > mark {
      @count_with_load(arcs, amount) == @count_with_load(other, amount)
    }
  }
}

// Whether any other choice of directions has more nodes at the highest load where the two differ.
pub spec fn Graph.is_best_from_the_top(self, arcs: [Arc]) -> Bool {
  every other: List<Arc>, mark: Int {
    if @is_orientation(other) and @are_tied_above(arcs, other, mark) {
      @count_with_load(arcs, mark) <= @count_with_load(other, mark)
    }
  }
}

pub spec fn Graph.is_even_spread(self, spread: Spread) -> Bool {
  @is_orientation(spread.arcs)
    and @is_most_even(spread.arcs)
    and spread.loads.size == @node_count
    and every node in 0..@node_count { spread.loads[node] == load(spread.arcs, node) }
}

// Whether every choice of directions puts some node's load above the limit.
pub spec fn Graph.must_exceed(self, limit: Int) -> Bool {
  every arcs: List<Arc> {
    if @is_orientation(arcs) {
      any node in 0..@node_count { load(arcs, node) > limit }
    }
  }
}

// Whether the edge ends up at one of these nodes, whichever of its directions it's given.
pub spec fn Edge.is_forced_on(self, nodes: [Int]) -> Bool {
  nodes.has(@to) and (@is_fixed or nodes.has(@from))
}

pub spec fn Graph.is_overload(self, overload: Overload) -> Bool {
  @is_node_set(overload.nodes)
    and overload.forced == @edges.count(edge => edge.is_forced_on(overload.nodes))
    and overload.forced > overload.limit * overload.nodes.size
}

// However the edges are directed, an overload's nodes get at least as many as it says.
pub proof fn Graph.overload_is_forced(self, overload: Overload, arcs: [Arc]) {
  require @is_overload(overload), @is_orientation(arcs)
  claim arcs.count(arc => overload.nodes.has(arc.to)) >= overload.forced
}

// The arcs of the free edges.
pub spec fn Graph.free_arcs(self, arcs: [Arc]) -> [Arc] {
  range_list(0, min(arcs.size, @edges.size))
    .filter(edge => not @edges[edge].is_fixed)
    .map(edge => arcs[edge])
}

// Whether reversing some path of free edges would move a unit of load from one node to the other.
pub spec fn Graph.can_pass_load(self, arcs: [Arc], giver: Int, taker: Int) -> Bool {
  has_route(@free_arcs(arcs), taker, giver)
}

// Whether no node could pass load to one that has at least two fewer.
pub spec fn Graph.has_no_relief(self, arcs: [Arc]) -> Bool {
  every giver in 0..@node_count {
    every taker in 0..@node_count {
      if @can_pass_load(arcs, giver, taker) { load(arcs, taker) >= load(arcs, giver) - 1 }
    }
  }
}

// Whether these are all the nodes that the giver could pass load to, and no others.
pub spec fn Graph.is_crowd_of(self, arcs: [Arc], giver: Int, nodes: [Int]) -> Bool {
  @is_node_set(nodes)
    and every node in 0..@node_count { nodes.has(node) == @can_pass_load(arcs, giver, node) }
}

pub spec fn Graph.is_crowd_of_a_busiest(self, spread: Spread, nodes: [Int]) -> Bool {
  any busiest, top in spread.loads {
    (every amount in spread.loads { amount <= top }) and @is_crowd_of(spread.arcs, busiest, nodes)
  }
}
