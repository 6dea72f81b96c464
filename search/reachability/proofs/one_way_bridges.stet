// An edge that the search keeps two-way is a real bridge, and is a way into its branch.
part of one_way

// Both directions of each bridge.
pub spec fn crossings(graph: Graph, bridges: [Int]) -> [Arc] {
  opaque

  claim if bridges.is_empty() { result.is_empty() }

  bridges.flat_map(edge => both_ways(graph, edge))
}

spec fn both_ways(graph: Graph, edge: Int) -> [Arc] {
  if 0 <= edge < graph.edges.size { graph.edges[edge].arcs(:two_way) } else { [] }
}

// Whether the edge is the only one with just one end flagged.
pub spec fn is_only_crossing(graph: Graph, side: [Bool], bridge: Int) -> Bool {
  side.size == graph.node_count
    and every index, edge in graph.edges { (side[edge.from] != side[edge.to]) == (index == bridge) }
}

pub spec fn is_real_bridge(graph: Graph, edge: Int) -> Bool {
  0 <= edge < graph.edges.size and not graph.edges[edge].is_fixed and has_a_side(graph, edge)
}

pub spec fn has_a_side(graph: Graph, edge: Int) -> Bool {
  opaque
  any side: List<Bool> { is_only_crossing(graph, side, edge) }
}

proof fn side_shows(graph: Graph, side: List<Bool>, edge: Int) {
  require is_only_crossing(graph, side, edge)
  claim has_a_side(graph, edge)
}

proof fn entrance_is_a_bridge(state: Search, entrance: Int) {
  require state.is_done_here(), state.has_no_exit(), state.visit.entrance == entrance
  require state.links.graph.edges.get(entrance)?.is_fixed == false, state.visit.fixed_surplus == 0
  claim is_real_bridge(state.links.graph, entrance)

  graph = state.links.graph
  exits_are_all_known(state)
  surplus_counts_ways_in(state)
  prove every index, edge in graph.edges {
    (state.is_in_branch(edge.from) != state.is_in_branch(edge.to)) == (index == entrance)
  }

  side_shows(graph, state.ranks.map(rank => rank >= state.rank(state.visit.node)), entrance)
}

pub proof fn crossings_are_bridges(graph: Graph, bridges: [Int]) {
  require every edge in bridges { is_real_bridge(graph, edge) }
  claim every arc in crossings(graph, bridges) {
    any edge in bridges { graph.can_go(edge, arc.from, arc.to) }
  }
}

proof fn crossings_stay(graph: Graph, bridges: [Int], more: [Int]) {
  require every edge in bridges { more.has(edge) }
  claim every arc in crossings(graph, bridges) { crossings(graph, more).has(arc) }
}

proof fn bridge_is_a_way(state: Search, edge: Int, from: Int, to: Int) {
  require state.bridges.has(edge), state.links.graph.can_go(edge, from, to)
  claim state.has_way(from, to)

  prove both_ways(state.links.graph, edge).has(Arc { from, to })
  prove crossings(state.links.graph, state.bridges).has(Arc { from, to })

  one_step(state.settled_arcs(), from, to)
}

proof fn sound_after_keeping(before: Search, after: Search, entrance: Int) {
  require before.is_sound(), after.bridges == before.bridges + [entrance]
  require after.differs_only_in_bridges(before)
  claim after.is_sound()

  bridges_leave_the_path(before, after)
  bridges_leave_the_exits(before, after)
  bridges_leave_the_seals(before, after)

  ways_stay(before, after)
  prove after.has_ways_in()
  ways_up_stay(before, after)
}

spec fn Search.differs_only_in_bridges(self, before: Search) -> Bool {
  @links == before.links
    and @arcs == before.arcs
    and @ranks == before.ranks
    and @visited == before.visited
    and @path == before.path
    and @visit == before.visit
}

proof fn bridges_leave_the_path(before: Search, after: Search) {
  require after.differs_only_in_bridges(before), before.is_on_a_path()
  claim after.is_on_a_path()
  claim every node: Int { after.is_finished(node) == before.is_finished(node) }
}

proof fn bridges_leave_the_exits(before: Search, after: Search) {
  require after.differs_only_in_bridges(before), before.knows_its_exits()
  claim after.knows_its_exits()

  prove every depth in 0..=after.path.size {
    after.bounds_exits(after.visit_at(depth), after.share_end(depth))
  } by {
    prove after.share_end(depth) == before.share_end(depth)
    prove before.bounds_exits(before.visit_at(depth), before.share_end(depth))
  }
}

proof fn bridges_leave_the_seals(before: Search, after: Search) {
  require after.differs_only_in_bridges(before), before.is_sealed()
  claim after.is_sealed()

  prove every node: Int { after.is_finished(node) == before.is_finished(node) }
  prove after.is_sealed_below(after.visited)
  prove every depth in 0..=after.path.size {
    after.is_sealed_below(after.rank(after.visit_at(depth).node))
  } by {
    prove before.is_sealed_below(before.rank(before.visit_at(depth).node))
  }
}
