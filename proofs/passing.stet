// Lemmas about passing load along free edges, and why that leads to an overload.
part of orient

internal proof fn passing_starts(graph: Graph, arcs: [Arc], giver: Int) {
  claim graph.can_pass_load(arcs, giver, giver)

  empty_route(graph.free_arcs(arcs), giver)
}

internal proof fn passing_goes_on(graph: Graph, arcs: [Arc], giver: Int, edge: Int) {
  require graph.is_orientation(arcs), 0 <= edge < arcs.size, not graph.edges[edge].is_fixed
  require graph.can_pass_load(arcs, giver, arcs[edge].to)
  claim graph.can_pass_load(arcs, giver, arcs[edge].from)

  one_step(graph.free_arcs(arcs), arcs[edge].from, arcs[edge].to)
  routes_join(graph.free_arcs(arcs), arcs[edge].from, arcs[edge].to, giver)
}

// Whether these nodes hold no edge that they could pass to any other node.
internal spec fn Graph.is_closed(self, arcs: [Arc], nodes: [Int]) -> Bool {
  arcs.size == @edges.size and every edge, arc in arcs {
    if nodes.has(arc.to) and not @edges[edge].is_fixed { nodes.has(arc.from) }
  }
}

internal proof fn passing_stays_inside(graph: Graph, arcs: [Arc], giver: Int, nodes: [Int]) {
  require graph.is_closed(arcs, nodes), nodes.has(giver)
  claim every taker in 0..graph.node_count {
    if not nodes.has(taker) { not graph.can_pass_load(arcs, giver, taker) }
  } by {
    no_route_crosses(graph.free_arcs(arcs), nodes, taker, giver)
  }
}

// Load can't pass to a lower level.
proof fn levels_leave_no_relief(graph: Graph, arcs: [Arc], levels: [Int]) {
  require graph.fits_levels(arcs, levels)
  claim graph.has_no_relief(arcs)

  prove every giver in 0..graph.node_count {
    every taker in 0..graph.node_count {
      if graph.can_pass_load(arcs, giver, taker) { levels[taker] >= levels[giver] }
    }
  } by {
    high = range_list(0, graph.node_count).filter(node => levels[node] >= levels[giver])
    prove every node in 0..graph.node_count { high.has(node) == (levels[node] >= levels[giver]) }
    passing_stays_inside(graph, arcs, giver, high)
  }
}

// The crowd holds only the edges that it must. Each of its nodes is full, and the giver is
// overfull.
proof fn crowd_is_overloaded(graph: Graph, arcs: [Arc], giver: Int, nodes: [Int], limit: Int) {
  require graph.is_orientation(arcs), graph.has_no_relief(arcs), load(arcs, giver) > limit
  require graph.is_crowd_of(arcs, giver, nodes), nodes.has(giver), graph.is_closed(arcs, nodes)
  claim graph.edges.count(edge => edge.is_forced_on(nodes)) > limit * nodes.size

  // The edges that are forced on these nodes are just those that they hold.
  prove every edge, arc in arcs { graph.edges[edge].is_forced_on(nodes) == nodes.has(arc.to) }

  full_nodes_hold(arcs, nodes, limit, giver)
}

proof fn full_nodes_hold(arcs: [Arc], nodes: [Int], limit: Int, giver: Int) {
  require is_rising(nodes),
    load(arcs, giver) > limit,
    every node in nodes { load(arcs, node) >= limit }
  decreases nodes.size
  claim arcs.count(arc => nodes.has(arc.to)) >= limit * nodes.size + Int(nodes.has(giver))

  last = nodes.last() else return
  rest = nodes[..nodes.size - 1]
  full_nodes_hold(arcs, rest, limit, giver)
  prove arcs.count(arc => nodes.has(arc.to))
    == arcs.count(arc => rest.has(arc.to)) + load(arcs, last)
}
