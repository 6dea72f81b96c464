// Why the search of the tied graph succeeds, and why its answer holds for the real one.
part of within_zones

// Whether there's exactly one anchor with each node's label.
spec fn are_anchors(labels: [Int], anchors: [Int]) -> Bool {
  (every anchor in anchors { 0 <= anchor < labels.size })
    and (every label in labels {
      any anchor in anchors { labels[anchor] == label }
    })
    and every a in anchors {
      every b in anchors { a == b or labels[a] != labels[b] }
    }
}

spec fn anchors_of(zones: Zones) -> [Int] {
  claim are_anchors(zones.labels, result)

  zones.members.map(zone => zone[0])
}

spec fn is_tied(graph: Graph, labels: [Int], anchors: [Int], tied: Graph) -> Bool {
  labels.size == graph.node_count
    and tied.node_count == graph.node_count
    and tied.edges.size == graph.edges.size + anchors.size
    and every index, edge in tied.edges {
      if index >= graph.edges.size {
        edge.from == anchors[0]
          and edge.to == anchors[index - graph.edges.size]
          and not edge.is_fixed
      } else if labels[graph.edges[index].from] == labels[graph.edges[index].to] {
        edge == graph.edges[index]
      } else {
        edge.from == edge.to
      }
    }
}

// What the one-way search claims of its answer.
spec fn is_found(tied: Graph, found: Found) -> Bool {
  tied.is_orientation(found.arcs) and every edge in found.bridges { is_real_bridge(tied, edge) }
}

// Whether these are the directions that the search found for the first edges.
spec fn follow(graph: Graph, found: Found, directions: [Direction]) -> Bool {
  directions.size <= graph.edges.size <= found.arcs.size and every index, direction in directions {
    edge = graph.edges[index]
    match direction {
      :two_way => found.bridges.has(index)
      :one_way(arc) => not found.bridges.has(index)
        and if edge.is_fixed { edge.allows(arc) } else { arc == found.arcs[index] }
    }
  }
}

// A group with no way out would have whole zones, so it would have an anchor, and then all of them.
proof fn ties_leave_a_way_out(
  graph: Graph,
  labels: [Int],
  anchors: [Int],
  tied: Graph,
  group: [Int],
) {
  require graph.is_zoned_by(labels),
    are_anchors(labels, anchors),
    is_tied(graph, labels, anchors, tied)
  claim not tied.has_no_way_out(group)

  if not tied.has_no_way_out(group) { return }
  side = range_list(0, labels.size).map(node => group.has(node))

  prove every from in group {
    every to in 0..labels.size {
      if labels[from] == labels[to] { group.has(to) }
    }
  } by {
    zone_is_on_one_side(graph, labels, side, from, to)
  }

  // A tie is free, so it can't cross the group's border.
  prove every at, anchor in anchors { group.has(anchor) == group.has(anchors[0]) } by {
    prove tied.edges[graph.edges.size + at].to == anchor
  }

  prove group.has(group[0]) and any anchor in anchors { labels[anchor] == labels[group[0]] }
}

proof fn zone_is_on_one_side(graph: Graph, labels: [Int], side: [Bool], inside: Int, other: Int) {
  require graph.is_zoned_by(labels), side.size == labels.size
  require graph.has_node(inside),
    graph.has_node(other),
    side[inside],
    labels[inside] == labels[other]
  require every edge: Int, from: Int, to: Int {
    if graph.can_go(edge, from, to) and labels[from] == labels[to] and side[from] { side[to] }
  }

  claim side[other]

  todays_arcs_can_go(graph)
  route_keeps_its_side(graph.arcs(graph.today()), labels, side, inside, other)
}

proof fn bridges_split_zones(
  graph: Graph,
  labels: [Int],
  anchors: [Int],
  tied: Graph,
  found: Found,
) {
  require is_tied(graph, labels, anchors, tied), is_found(tied, found)
  claim every edge in found.bridges {
    if edge < graph.edges.size { graph.is_bridge_in_zone(labels, edge) }
  }
}

proof fn directions_keep_routes(
  graph: Graph,
  labels: [Int],
  anchors: [Int],
  tied: Graph,
  found: Found,
  directions: [Direction],
) {
  require graph.is_zoned_by(labels),
    are_anchors(labels, anchors),
    is_tied(graph, labels, anchors, tied)
  require is_found(tied, found),
    directions.size == graph.edges.size,
    follow(graph, found, directions)
  require tied.is_all_reachable(found.arcs + crossings(tied, found.bridges))
  claim graph.allows(directions) and graph.keeps_routes(directions)

  prove graph.allows(directions)
  prove every edge: Int, from: Int, to: Int {
    if graph.can_go(edge, from, to) { has_route(graph.arcs(directions), from, to) }
  } by {
    if labels[from] == labels[to] {
      route_needs_no_tie(graph, labels, anchors, tied, found, directions, from, to)
    } else {
      open_edge_is_a_route(graph, directions, edge, from, to)
    }
  }

  steps_keep_routes(graph, graph.arcs(directions))
}

// Move every node outside a zone to its anchor. A route in the tied graph then becomes a real one,
// which waits at the anchor while the other is away.
proof fn route_needs_no_tie(
  graph: Graph,
  labels: [Int],
  anchors: [Int],
  tied: Graph,
  found: Found,
  directions: [Direction],
  from: Int,
  to: Int,
) {
  require are_anchors(labels, anchors), is_tied(graph, labels, anchors, tied)
  require is_found(tied, found),
    directions.size == graph.edges.size,
    follow(graph, found, directions)
  require graph.has_node(from), graph.has_node(to), labels[from] == labels[to]
  require has_route(found.arcs + crossings(tied, found.bridges), from, to)
  claim has_route(graph.arcs(directions), from, to)

  anchor = anchors.first_where(node => labels[node] == labels[from]) else never
  images =
    range_list(0, labels.size).map(node => if labels[node] == labels[from] { node } else { anchor })
  planned = graph.arcs(directions)
  prove every edge: Int, a: Int, b: Int {
    if tied.can_go(edge, a, b)
        and (found.bridges.has(edge) or found.arcs[edge] == Arc { from: a, to: b }) {
      has_route(planned, images[a], images[b])
    }
  } by {
    empty_route(planned, images[a])
    if images[a] != images[b] { open_edge_is_a_route(graph, directions, edge, a, b) }
  }

  crossings_are_bridges(tied, found.bridges)
  route_is_carried(found.arcs + crossings(tied, found.bridges), planned, images, from, to)
}
