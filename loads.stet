// The second goal: the incoming edges are spread evenly. A node's load is the number of arcs that
// point to it, whether their edges are free or fixed.
part of orient

import ./search/path_reversal

// An arc for each edge, and the load of each node.
pub data Spread { arcs: List<Arc>, loads: List<Int> }

// Gives each edge a direction, so that the busiest node's load is as low as it can be, then the
// next busiest's, and so on. If the edges are that even as they're written, none is turned.
pub fn Graph.spread_load(self) -> Spread {
  claim @is_even_spread(result)

  // Whatever directions are chosen instead, someone is at least as busy as the busiest is here.
  claim every busy in result.loads { @must_exceed(busy - 1) } by {
    even_spread_is_lowest(self, result, busy - 1)
  }

  links = Links.new(@node_count, @edges)
  written = @as_written()
  written_loads = count_loads(@node_count, written)
  path_reversal.Balanced { arcs, levels } = path_reversal.search(links, written, written_loads)
  if not @check_orientation(arcs) { failed_check("a direction") }
  loads = count_loads(@node_count, arcs)
  if not @check_levels(arcs, loads, levels) { failed_check("an even spread") }
  proof levels_show_evenness(self, arcs, levels)
  Spread { arcs, loads }
}

pub spec fn load(arcs: [Arc], node: Int) -> Int { arcs.count(arc => arc.to == node) }

// The total amount by which the loads are above a mark.
pub spec fn Graph.excess(self, arcs: [Arc], mark: Int) -> Int {
  range_list(0, @node_count).sum(node => max(load(arcs, node) - mark, 0))
}

// Whether no other choice of directions puts less load above any mark.
pub spec fn Graph.is_most_even(self, arcs: [Arc]) -> Bool {
  every other: List<Arc>, mark: Int {
    if @is_orientation(other) { @excess(arcs, mark) <= @excess(other, mark) }
  }
}

pub spec fn Graph.is_even_spread(self, spread: Spread) -> Bool {
  @is_orientation(spread.arcs)
    and @is_most_even(spread.arcs)
    and spread.loads.size == @node_count
    and every node in 0..@node_count { spread.loads[node] == load(spread.arcs, node) }
}

// Whether every choice of directions puts some node's load above the limit.
pub spec fn Graph.must_exceed(self, limit: Int) -> Bool {
  every arcs: List<Arc> {
    if @is_orientation(arcs) {
      any node in 0..@node_count { load(arcs, node) > limit }
    }
  }
}

fn count_loads(node_count: Size, arcs: [Arc]) -> List<Int> {
  claim result.size == node_count
  claim every node in 0..node_count { result[node] == load(arcs, node) }

  var loads = List.filled(node_count, 0)
  for index, arc in arcs {
    invariant loads.size == node_count
    invariant every node in 0..node_count { loads[node] == load(arcs[..index], node) }

    loads[arc.to] += 1
  }

  loads
}

// Checks the evidence that `path_reversal.Balanced` describes.
fn Graph.check_levels(self, arcs: [Arc], loads: [Int], levels: [Int]) -> Bool {
  proved require @is_orientation(arcs), loads.size == @node_count
  proved require every node in 0..@node_count { loads[node] == load(arcs, node) }
  claim result == @fits_levels(arcs, levels)

  if levels.size != @node_count { return false }
  for node, level in levels {
    if not level <= loads[node] <= level + 1 { return false }
  }

  for index, arc in arcs {
    if not @edges[index].is_fixed and levels[arc.to] > levels[arc.from] { return false }
  }

  true
}
