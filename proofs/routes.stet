// Lemmas about routes.
part of orient

proof fn route_shows(arcs: [Arc], route: Route, from: Int, to: Int) {
  require route.leads(arcs, from, to)
  claim has_route(arcs, from, to)
}

proof fn empty_route(arcs: [Arc], node: Int) {
  claim has_route(arcs, node, node)

  route_shows(arcs, Route { stops: [node] }, node, node)
}

proof fn one_step(arcs: [Arc], edge: Int) {
  require 0 <= edge < arcs.size
  claim has_route(arcs, arcs[edge].from, arcs[edge].to)

  arc = arcs[edge]
  route_shows(arcs, Route { stops: [arc.from, arc.to] }, arc.from, arc.to)
}

proof fn routes_join(arcs: [Arc], from: Int, via: Int, to: Int) {
  claim if has_route(arcs, from, via) and has_route(arcs, via, to) { has_route(arcs, from, to) }

  prove every first: Route, second: Route {
    if first.leads(arcs, from, via) and second.leads(arcs, via, to) { has_route(arcs, from, to) }
  } by {
    route_shows(arcs, Route { stops: first.stops + second.stops[1..] }, from, to)
  }
}
