// The first goal: everyone can still get everywhere.
part of orient

import ./search/links { Links }
import ./search/one_way

// Why no choice of directions lets everyone get everywhere. Nodes are listed in rising order.
pub type Obstacle = bridge(Bridge) | no_way_out(List<Int>)

// A free edge that's the only edge between the nodes of `side` and all the others. Whichever way it
// pointed, whoever crossed it couldn't come back.
pub data Bridge { edge: Int, side: List<Int> }

Obstacle is Shown {
  fn text(self) -> Text {
    match self {
      :bridge(bridge) => "edge {bridge.edge} is a bridge, the only link to {describe(bridge.side)}"
      :no_way_out(group) => "there's no way out of {describe(group)}"
    }
  }
}

// Gives each edge a direction, so that there's a route from every node to every other. It takes
// time and memory in proportion to the size of the graph.
pub fn Graph.keep_reachable(self) -> List<Arc> fails Obstacle {
  links = Links.new(@node_count, @edges)
  var arcs = @as_written()
  match one_way.search(@node_count, @edges, links, edit arcs) {
    :oriented => arcs
    :bridge(edge, is_inside) => fail :bridge(Bridge { edge, side: members(is_inside) })
    :no_way_out(is_inside) => fail :no_way_out(members(is_inside))
  }
}
