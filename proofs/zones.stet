// Lemmas about today's routes, and the labels that say which zone a node is in.
part of orient

// Whether that edge can be walked from one node to the other, under those directions.
internal spec fn Graph.is_open(
  self,
  directions: [Direction],
  edge: Int,
  from: Int,
  to: Int,
) -> Bool {
  0 <= edge < @edges.size and edge < directions.size and match directions[edge] {
    :one_way(arc) => arc.from == from and arc.to == to
    :two_way => (@edges[edge].from == from and @edges[edge].to == to)
      or (@edges[edge].from == to and @edges[edge].to == from)
  }
}

internal proof fn arcs_are_open_edges(graph: Graph, directions: [Direction]) {
  require directions.size == graph.edges.size
  claim every arc in graph.arcs(directions) {
    any edge in 0..graph.edges.size { graph.is_open(directions, edge, arc.from, arc.to) }
  }
}

internal proof fn open_edge_is_a_route(
  graph: Graph,
  directions: [Direction],
  edge: Int,
  from: Int,
  to: Int,
) {
  require directions.size == graph.edges.size, graph.is_open(directions, edge, from, to)
  claim has_arc(graph.arcs(directions), from, to) and has_route(graph.arcs(directions), from, to)

  // These three steps save a long search in a program that imports the package, which doesn't get
  // proofs/found. The arc is one of this edge's.
  prove graph.edges[edge].arcs(directions[edge]).has(Arc { from, to })

  // So it's listed among all the edges' arcs.
  arc_is_listed(graph, directions, edge, Arc { from, to }, graph.edges.size)

  // That list is what `arcs` means.
  prove graph.arcs(directions).has(Arc { from, to })

  one_step(graph.arcs(directions), from, to)
}

proof fn arc_is_listed(graph: Graph, directions: [Direction], edge: Int, arc: Arc, end: Int) {
  require directions.size == graph.edges.size, 0 <= edge < end <= graph.edges.size
  require graph.edges[edge].arcs(directions[edge]).has(arc)
  decreases end
  claim range_list(0, end).flat_map(index => graph.edges[index].arcs(directions[index])).has(arc)

  // The edge is either the last one, or among those before it.
  prove range_list(0, end) == range_list(0, end - 1) + [end - 1]

  if edge < end - 1 { arc_is_listed(graph, directions, edge, arc, end - 1) }
}

internal proof fn todays_arcs_can_go(graph: Graph) {
  claim every arc in graph.arcs(graph.today()) {
    any edge in 0..graph.edges.size { graph.can_go(edge, arc.from, arc.to) }
  }
}

internal proof fn reaches_itself(graph: Graph, node: Int) {
  claim graph.can_reach(node, node)

  empty_route(graph.arcs(graph.today()), node)
}

internal proof fn reaches_neighbor(graph: Graph, edge: Int, from: Int, to: Int) {
  require graph.can_go(edge, from, to)
  claim graph.can_reach(from, to)

  open_edge_is_a_route(graph, graph.today(), edge, from, to)
}

internal proof fn reaches_via(graph: Graph, from: Int, via: Int, to: Int) {
  claim if graph.can_reach(from, via) and graph.can_reach(via, to) { graph.can_reach(from, to) }

  routes_join(graph.arcs(graph.today()), from, via, to)
}

// Whether nodes with the same label can reach each other, and no edge leads to a higher label.
internal spec fn Graph.is_zoned_by(self, labels: [Int]) -> Bool {
  labels.size == @node_count
    and (every label in labels { 0 <= label < @node_count })
    and (every edge in @edges {
      labels[edge.to] == labels[edge.from]
        or (edge.is_fixed and labels[edge.to] < labels[edge.from])
    })
    and every from in 0..@node_count {
      every to in 0..@node_count { labels[from] != labels[to] or @can_reach(from, to) }
    }
}

internal spec fn never_climb(arcs: [Arc], labels: [Int]) -> Bool {
  every arc in arcs {
    0 <= arc.from < labels.size and 0 <= arc.to < labels.size and labels[arc.to] <= labels[arc.from]
  }
}

proof fn no_route_climbs(arcs: [Arc], labels: [Int], from: Int, to: Int) {
  require never_climb(arcs, labels), 0 <= from < labels.size, 0 <= to < labels.size
  claim if has_route(arcs, from, to) { labels[to] <= labels[from] }

  if labels[to] <= labels[from] { return }
  low = range_list(0, labels.size).filter(node => labels[node] <= labels[from])
  prove every node in 0..labels.size { low.has(node) == (labels[node] <= labels[from]) }
  no_route_crosses(arcs, low, from, to)
}

// Whether each list has all the nodes with one label, of those below `end`, and all are in order.
internal spec fn are_listed(labels: [Int], zones: [List<Int>], end: Int) -> Bool {
  end <= labels.size
    and (every zone in zones {
      zone.size > 0
        and is_rising(zone)
        and (every node in zone { 0 <= node < end })
        and every node in zone { labels[node] == labels[zone[0]] }
    })
    and (every later in 0..zones.size {
      every earlier in 0..later {
        zones[earlier][0] < zones[later][0] and labels[zones[earlier][0]] != labels[zones[later][0]]
      }
    })
    and every node in 0..end {
      any zone in zones { zone.has(node) }
    }
}

internal proof fn labels_give_zones(graph: Graph, labels: [Int], zones: [List<Int>]) {
  require graph.is_zoned_by(labels), are_listed(labels, zones, labels.size)
  claim graph.are_zones(zones)

  prove every from in 0..labels.size {
    every to in 0..labels.size { not graph.can_reach(from, to) or labels[to] <= labels[from] }
  } by {
    no_route_climbs(graph.arcs(graph.today()), labels, from, to)
  }
}

// A route between two nodes of a zone stays in it. So if no arc within a zone leaves one side, that
// route doesn't.
internal proof fn route_keeps_its_side(
  arcs: [Arc],
  labels: [Int],
  side: [Bool],
  from: Int,
  to: Int,
) {
  require never_climb(arcs, labels), side.size == labels.size
  require 0 <= from < labels.size, 0 <= to < labels.size, labels[from] == labels[to]
  require every arc in arcs {
    if labels[arc.from] == labels[arc.to] and side[arc.from] == side[from] {
      side[arc.to] == side[from]
    }
  }

  claim if has_route(arcs, from, to) { side[to] == side[from] }

  if side[to] == side[from] { return }
  shut = range_list(0, labels.size)
    .filter(node => labels[node] < labels[from] + Int(side[node] == side[from]))
  prove every node in 0..labels.size {
    shut.has(node) == (labels[node] < labels[from] + Int(side[node] == side[from]))
  }

  no_route_crosses(arcs, shut, from, to)
}

// If each step that can be taken today has a route among the arcs, then so has each trip.
internal proof fn steps_keep_routes(graph: Graph, arcs: [Arc]) {
  require every edge: Int, from: Int, to: Int {
    if graph.can_go(edge, from, to) { has_route(arcs, from, to) }
  }

  claim every from in 0..graph.node_count {
    every to in 0..graph.node_count { not graph.can_reach(from, to) or has_route(arcs, from, to) }
  } by {
    todays_arcs_can_go(graph)
    route_is_carried(graph.arcs(graph.today()), arcs, range_list(0, graph.node_count), from, to)
  }
}
