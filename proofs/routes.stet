// Lemmas about routes.
part of orient

proof fn route_shows(arcs: [Arc], route: Route, from: Int, to: Int) {
  require route.leads(arcs, from, to)
  claim has_route(arcs, from, to)
}

internal proof fn empty_route(arcs: [Arc], node: Int) {
  claim has_route(arcs, node, node)

  route_shows(arcs, Route { stops: [node] }, node, node)
}

internal proof fn one_step(arcs: [Arc], from: Int, to: Int) {
  require has_arc(arcs, from, to)
  claim has_route(arcs, from, to)

  route_shows(arcs, Route { stops: [from, to] }, from, to)
}

internal proof fn route_stays(arcs: [Arc], more: [Arc], from: Int, to: Int) {
  require every arc in arcs { more.has(arc) }
  claim if has_route(arcs, from, to) { has_route(more, from, to) }
}

internal proof fn routes_join(arcs: [Arc], from: Int, via: Int, to: Int) {
  claim if has_route(arcs, from, via) and has_route(arcs, via, to) { has_route(arcs, from, to) }

  prove every first: Route, second: Route {
    if first.leads(arcs, from, via) and second.leads(arcs, via, to) { has_route(arcs, from, to) }
  } by {
    route_shows(arcs, Route { stops: first.stops + second.stops[1..] }, from, to)
  }
}

// If no arc crosses from one side of a group to the other, then no route does.
proof fn no_route_crosses(arcs: [Arc], group: [Int], from: Int, to: Int) {
  require group.has(from) != group.has(to)
  require every arc in arcs {
    if group.has(arc.from) == group.has(from) { group.has(arc.to) == group.has(from) }
  }

  claim not has_route(arcs, from, to)
}

// Whoever crosses the only link can't come back, whether it's free or fixed.
proof fn only_link_is_hopeless(graph: Graph, link: Bridge) {
  require graph.is_only_link(link)
  claim graph.is_hopeless()

  prove every arcs: List<Arc> {
    if graph.is_orientation(arcs) { not graph.is_all_reachable(arcs) }
  } by {
    no_route_crosses(arcs, link.side, arcs[link.edge].to, arcs[link.edge].from)
  }
}

proof fn group_is_hopeless(graph: Graph, group: [Int]) {
  require graph.has_no_way_out(group)
  claim graph.is_hopeless()

  outsider = range_list(0, graph.node_count).first_where(node => not group.has(node)) else return
  prove every arcs: List<Arc> {
    if graph.is_orientation(arcs) { not graph.is_all_reachable(arcs) }
  } by {
    no_route_crosses(arcs, group, group[0], outsider)
  }
}

proof fn obstacle_is_hopeless(graph: Graph, obstacle: Obstacle) {
  require match obstacle {
    :bridge(bridge) => graph.is_bridge(bridge)
    :no_way_out(group) => graph.has_no_way_out(group)
  }

  claim graph.is_hopeless()

  if obstacle is :bridge(bridge) { only_link_is_hopeless(graph, bridge) }
  if obstacle is :no_way_out(group) { group_is_hopeless(graph, group) }
}

// Whether each arc has a route among the other arcs, between the images of its ends.
internal spec fn are_carried(arcs: [Arc], other: [Arc], images: [Int]) -> Bool {
  every arc in arcs {
    0 <= arc.from < images.size
      and 0 <= arc.to < images.size
      and has_route(other, images[arc.from], images[arc.to])
  }
}

internal proof fn route_is_carried(arcs: [Arc], other: [Arc], images: [Int], from: Int, to: Int) {
  require are_carried(arcs, other, images), 0 <= from < images.size, 0 <= to < images.size
  claim if has_route(arcs, from, to) { has_route(other, images[from], images[to]) }

  if has_route(other, images[from], images[to]) { return }
  reached = range_list(0, images.size).filter(node => has_route(other, images[from], images[node]))
  prove every node in 0..images.size {
    reached.has(node) == has_route(other, images[from], images[node])
  }

  empty_route(other, images[from])
  prove every arc in arcs { not reached.has(arc.from) or reached.has(arc.to) } by {
    routes_join(other, images[from], images[arc.from], images[arc.to])
  }

  no_route_crosses(arcs, reached, from, to)
}
