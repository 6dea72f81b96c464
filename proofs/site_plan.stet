// Lemmas about site plans.
part of orient

// Whether, of the edges within zones, that's the only one with just one end flagged.
internal spec fn Graph.splits_a_zone(self, labels: [Int], side: [Bool], bridge: Int) -> Bool {
  labels.size == @node_count and side.size == @node_count and every index, edge in @edges {
    (labels[edge.from] == labels[edge.to] and side[edge.from] != side[edge.to]) == (index == bridge)
  }
}

internal spec fn Graph.is_bridge_in_zone(self, labels: [Int], edge: Int) -> Bool {
  opaque
  any side: List<Bool> { @splits_a_zone(labels, side, edge) }
}

// Whether this is the other graph, with directions chosen for some of its free edges.
spec fn Graph.narrows(self, graph: Graph) -> Bool {
  @node_count == graph.node_count
    and @edges.size == graph.edges.size
    and every index, edge in @edges {
      edge == graph.edges[index] or (edge.is_fixed and graph.can_go(index, edge.from, edge.to))
    }
}

// Whether, as well, those choices have lost no route.
spec fn Graph.is_draft_of(self, graph: Graph) -> Bool {
  @narrows(graph) and every from in 0..@node_count {
    every to in 0..@node_count { @can_reach(from, to) or not graph.can_reach(from, to) }
  }
}

// If each edge that's open in one plan is open in another, then so is each route.
proof fn route_stays_open(
  graph: Graph,
  directions: [Direction],
  other: Graph,
  wider: [Direction],
  from: Int,
  to: Int,
) {
  require directions.size == graph.edges.size, wider.size == other.edges.size
  require every edge: Int, a: Int, b: Int {
    if graph.is_open(directions, edge, a, b) { other.is_open(wider, edge, a, b) }
  }

  claim if has_route(graph.arcs(directions), from, to) { has_route(other.arcs(wider), from, to) }

  arcs_are_open_edges(graph, directions)
  prove every edge: Int, a: Int, b: Int {
    if graph.is_open(directions, edge, a, b) { has_arc(other.arcs(wider), a, b) }
  }
}

// The draft has all of the proposal's routes, and so a way back along each edge that it fixed.
proof fn adopting_loses_nothing(graph: Graph, proposed: Graph, labels: [Int], draft: Graph) {
  require proposed.narrows(graph), proposed.is_zoned_by(labels)
  require draft.node_count == graph.node_count, draft.edges.size == graph.edges.size
  require every index, edge in proposed.edges {
    draft.edges[index]
      == if labels[edge.from] == labels[edge.to] { edge } else { graph.edges[index] }
  }

  claim draft.is_draft_of(graph)

  prove every edge: Int, from: Int, to: Int {
    if graph.can_go(edge, from, to) { has_route(draft.arcs(draft.today()), from, to) }
  } by {
    if draft.can_go(edge, from, to) {
      open_edge_is_a_route(draft, draft.today(), edge, from, to)
    } else {
      // The edge was fixed the other way, so its ends share a zone of the proposal.
      prove proposed.can_reach(from, to)
      route_stays_open(proposed, proposed.today(), draft, draft.today(), from, to)
    }
  }

  steps_keep_routes(graph, draft.arcs(draft.today()))
}

proof fn draft_plan_will_do(graph: Graph, draft: Graph, labels: [Int], directions: [Direction]) {
  require draft.is_draft_of(graph), graph.is_zoned_by(labels)
  require draft.allows(directions), draft.keeps_routes(directions)
  require every edge, direction in directions {
    if direction is :two_way { draft.is_bridge_in_zone(labels, edge) }
  }

  claim graph.allows(directions) and graph.keeps_routes(directions)
  claim every edge, direction in directions {
    (direction is :two_way) == graph.needs_both_ways(edge)
  }

  prove every from in 0..graph.node_count {
    every to in 0..graph.node_count {
      not graph.can_reach(from, to) or has_route(graph.arcs(directions), from, to)
    }
  } by {
    route_stays_open(draft, directions, graph, directions, from, to)
  }

  prove every edge, direction in directions {
    (direction is :two_way) == graph.needs_both_ways(edge)
  } by {
    if direction is :one_way(arc) {
      one_way_will_do(graph, directions, edge, arc)
    } else {
      bridge_needs_both_ways(graph, draft, labels, edge)
    }
  }
}

// A direction that loses no route in the plan loses none by itself.
proof fn one_way_will_do(graph: Graph, directions: [Direction], edge: Int, arc: Arc) {
  require graph.allows(directions), graph.keeps_routes(directions)
  require 0 <= edge < directions.size, directions[edge] == :one_way(arc)
  claim not graph.needs_both_ways(edge)

  alone = graph.today().with_item_at(edge, :one_way(arc))
  prove every from in 0..graph.node_count {
    every to in 0..graph.node_count {
      not graph.can_reach(from, to) or has_route(graph.arcs(alone), from, to)
    }
  } by {
    route_stays_open(graph, directions, graph, alone, from, to)
  }
}

proof fn bridge_needs_both_ways(graph: Graph, draft: Graph, labels: [Int], edge: Int) {
  require draft.narrows(graph), graph.is_zoned_by(labels)
  require 0 <= edge < graph.edges.size, draft.is_bridge_in_zone(labels, edge)
  claim graph.needs_both_ways(edge)

  prove every side: List<Bool> {
    if draft.splits_a_zone(labels, side, edge) { graph.needs_both_ways(edge) }
  } by {
    // Fixing edges doesn't change which nodes they join.
    prove graph.splits_a_zone(labels, side, edge)
    prove every arc: Arc {
      if graph.edges[edge].allows(arc) {
        not graph.keeps_routes(graph.today().with_item_at(edge, :one_way(arc)))
      }
    } by {
      no_way_back(graph, labels, side, edge, arc)
    }
  }
}

proof fn no_way_back(graph: Graph, labels: [Int], side: [Bool], edge: Int, arc: Arc) {
  require graph.is_zoned_by(labels), graph.splits_a_zone(labels, side, edge)
  require 0 <= edge < graph.edges.size, graph.edges[edge].allows(arc)

  spec alone = graph.today().with_item_at(edge, :one_way(arc))
  claim not graph.keeps_routes(alone)

  arcs_are_open_edges(graph, alone)
  route_keeps_its_side(graph.arcs(alone), labels, side, arc.to, arc.from)

  // That's the route that's lost.
  prove graph.can_reach(arc.to, arc.from)
}

proof fn plan_shows_any_obstacle(graph: Graph, directions: [Direction], zones: [List<Int>]) {
  require graph.allows(directions), graph.keeps_routes(directions), graph.are_zones(zones)
  require every edge, direction in directions {
    (direction is :two_way) == graph.needs_both_ways(edge)
  }

  claim graph.is_hopeless() == (directions.has(:two_way) or zones.size > 1)

  if directions.has(:two_way) or zones.size > 1 {
    prove every arcs: List<Arc> {
      if graph.is_orientation(arcs) { not graph.is_all_reachable(arcs) }
    } by {
      all_reachable_keeps_routes(graph, arcs)
    }
  } else {
    one_way_plan_gives_hope(graph, directions)
  }
}

proof fn one_way_routes(graph: Graph, directions: [Direction], arcs: [Arc], from: Int, to: Int) {
  require directions.size == graph.edges.size, arcs.size == directions.size
  require every edge, arc in arcs { directions[edge] == :one_way(arc) }
  claim has_route(graph.arcs(directions), from, to) == has_route(arcs, from, to)

  arcs_are_open_edges(graph, directions)
  prove every edge, arc in arcs { has_arc(graph.arcs(directions), arc.from, arc.to) } by {
    open_edge_is_a_route(graph, directions, edge, arc.from, arc.to)
  }
}

spec fn Graph.is_one_zone(self) -> Bool {
  every from in 0..@node_count {
    every to in 0..@node_count { @can_reach(from, to) }
  }
}

proof fn all_reachable_keeps_routes(graph: Graph, arcs: [Arc]) {
  require graph.is_orientation(arcs), graph.is_all_reachable(arcs)
  claim graph.is_one_zone() and every edge in 0..arcs.size { not graph.needs_both_ways(edge) }

  directions = arcs.map(arc => Direction.one_way(arc))
  prove every from in 0..graph.node_count {
    every to in 0..graph.node_count {
      has_route(graph.arcs(directions), from, to) and graph.can_reach(from, to)
    }
  } by {
    one_way_routes(graph, directions, arcs, from, to)
    route_stays_open(graph, directions, graph, graph.today(), from, to)
  }

  prove every edge in 0..arcs.size { not graph.needs_both_ways(edge) } by {
    one_way_will_do(graph, directions, edge, arcs[edge])
  }
}

proof fn one_way_plan_gives_hope(graph: Graph, directions: [Direction]) {
  require graph.allows(directions), graph.keeps_routes(directions)
  require not directions.has(:two_way), graph.is_one_zone()
  claim not graph.is_hopeless()

  arcs = directions.map(direction => if direction is :one_way(arc) {
    arc
  } else {
    Arc { from: 0, to: 0 }
  })

  prove every from in 0..graph.node_count {
    every to in 0..graph.node_count { has_route(arcs, from, to) }
  } by {
    one_way_routes(graph, directions, arcs, from, to)
  }
}
