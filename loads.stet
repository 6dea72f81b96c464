// The second goal: the incoming edges are spread evenly. A node's load is the number of arcs that
// point to it, whether their edges are free or fixed.
part of orient

import ./search/path_reversal

// An arc for each edge, and the load of each node.
pub data Spread { arcs: List<Arc>, loads: List<Int> }

// Gives each edge a direction, so that the busiest node's load is as low as it can be, then the
// next busiest's, and so on. If the edges are that even as they're written, none is turned.
pub fn Graph.spread_load(self) -> Spread {
  links = Links.new(@node_count, @edges)
  written = @as_written()
  written_loads = count_loads(@node_count, written)
  path_reversal.Balanced { arcs, .. } = path_reversal.search(links, written, written_loads)
  loads = count_loads(@node_count, arcs)
  Spread { arcs, loads }
}

fn count_loads(node_count: Size, arcs: [Arc]) -> List<Int> {
  var loads = List.filled(node_count, 0)
  for arc in arcs { loads[arc.to] += 1 }
  loads
}
