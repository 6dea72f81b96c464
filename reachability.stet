// The first goal: everyone can still get everywhere.
part of orient

import ./search/reachability/one_way

// Why no choice of directions lets everyone get everywhere. Nodes are listed in rising order.
pub type Obstacle = bridge(Bridge) | no_way_out(List<Int>)

// A free edge that's the only edge between the nodes of `side` and all the others. Whichever way it
// pointed, whoever crossed it couldn't come back.
pub data Bridge { edge: Int, side: List<Int> }

Obstacle is Shown {
  fn text(self) -> Text {
    match self {
      :bridge(bridge) => "edge {bridge.edge} is a bridge, the only link to {describe(bridge.side)}"
      :no_way_out(group) => "there's no way out of {describe(group)}"
    }
  }
}

// Gives each edge a direction, so that there's a route from every node to every other. It takes
// time and memory in proportion to the size of the graph.
pub fn Graph.keep_reachable(self) -> List<Arc> fails Obstacle uses nothing {
  claim if succeeds { @is_orientation(result) and @is_all_reachable(result) }
  claim if fails :bridge(bridge) { @is_bridge(bridge) and not bridge.side.has(0) }
  claim if fails :no_way_out(group) { @has_no_way_out(group) }

  // A fixed edge that's the only link is always refused, and never as a bridge. A graph that has
  // other obstacles too may be refused for one of those.
  claim every link: Bridge {
    if @is_only_link(link) and @edges[link.edge].is_fixed {
      fails :no_way_out(_) or (fails :bridge(bridge) and bridge.edge != link.edge)
    }
  } by {
    only_link_is_hopeless(self, link)
  }

  // Nobody is turned away who could have been given a plan.
  claim if fails { @is_hopeless() }
  claim never panics
  claim terminates

  found = one_way.search(Links.new(self), :refuse) catch obstacle {
    proof obstacle_is_hopeless(self, obstacle)
    fail obstacle
  }

  take found.arcs
}

// The nodes that someone passes through, from first to last.
pub spec data Route { stops: List<Int> }

pub spec fn has_arc(arcs: [Arc], from: Int, to: Int) -> Bool {
  any arc in arcs { arc.from == from and arc.to == to }
}

// Whether the route goes from one node to the other, along arcs and never against one.
pub spec fn Route.leads(self, arcs: [Arc], from: Int, to: Int) -> Bool {
  @stops.size > 0
    and @stops[0] == from
    and @stops[@stops.size - 1] == to
    and every i in 1..@stops.size { has_arc(arcs, @stops[i - 1], @stops[i]) }
}

pub spec fn has_route(arcs: [Arc], from: Int, to: Int) -> Bool {
  any route: Route { route.leads(arcs, from, to) }
}

// Whether everyone can get everywhere.
pub spec fn Graph.is_all_reachable(self, arcs: [Arc]) -> Bool {
  every from in 0..@node_count {
    every to in 0..@node_count { has_route(arcs, from, to) }
  }
}

// Whether every choice of directions leaves someone unable to get somewhere.
pub spec fn Graph.is_hopeless(self) -> Bool {
  every arcs: List<Arc> {
    if @is_orientation(arcs) { not @is_all_reachable(arcs) }
  }
}

// Whether the edge is the only one with just one end in `side`.
pub spec fn Graph.is_only_link(self, link: Bridge) -> Bool {
  @is_node_set(link.side) and 0 <= link.edge < @edges.size and every index, edge in @edges {
    (link.side.has(edge.from) != link.side.has(edge.to)) == (index == link.edge)
  }
}

pub spec fn Graph.is_bridge(self, bridge: Bridge) -> Bool {
  @is_only_link(bridge) and not @edges[bridge.edge].is_fixed
}

// Whether some node is outside the group, and every edge between the group and the rest is fixed to
// point in.
pub spec fn Graph.has_no_way_out(self, group: [Int]) -> Bool {
  @is_node_set(group)
    and (any node in 0..@node_count { not group.has(node) })
    and every edge in @edges {
      if group.has(edge.from) != group.has(edge.to) { edge.is_fixed and group.has(edge.to) }
    }
}
