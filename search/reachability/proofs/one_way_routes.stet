// Why everyone gets everywhere. Every node of a visit's share has a way up to that visit's node or
// beyond, and every finished node has a way in from one that isn't. At the end, both are node 0.
part of one_way

spec fn Search.is_finished(self, node: Int) -> Bool {
  opaque

  claim if result { @rank(node) != unvisited and node != @visit.node }

  @rank(node) != unvisited and node != @visit.node and every visit in @path { visit.node != node }
}

// Whether the search is sure to leave this arc as it is.
spec fn Search.is_settled(self, arc: Arc) -> Bool {
  @is_finished(arc.to) or 0 <= @rank(arc.to) < @rank(arc.from)
}

spec fn Search.settled_arcs(self) -> [Arc] {
  @arcs.filter(arc => @is_settled(arc)) + crossings(@links.graph, @bridges)
}

// A *way* is a route along settled arcs, so that no later move can spoil it.
spec fn Search.has_way(self, from: Int, to: Int) -> Bool {
  opaque
  has_route(@settled_arcs(), from, to)
}

spec fn Search.has_way_to_ranks(self, from: Int, low: Int, high: Int) -> Bool {
  any to in 0..@ranks.size { low <= @rank(to) <= high and @has_way(from, to) }
}

// Whether the visit has a way to its lowest rank, and its share has ways up, but no further.
spec fn Search.has_ways_up(self, node: Int, lowest_rank: Int, end: Int) -> Bool {
  opaque
  @has_way_to_ranks(node, lowest_rank, lowest_rank) and every from in 0..@ranks.size {
    if @rank(node) <= @rank(from) < end { @has_way_to_ranks(from, lowest_rank, @rank(node)) }
  }
}

spec fn Search.has_ways_in(self) -> Bool {
  opaque
  every to in 0..@ranks.size {
    any from in 0..@ranks.size { not @is_finished(from) and @has_way(from, to) }
  }
}

// Whether the nodes that were finished before that rank was given out have no exit to it or beyond.
spec fn Search.is_sealed_below(self, rank: Int) -> Bool {
  every edge: Int, from: Int, to: Int {
    if @links.graph.can_go(edge, from, to) and @is_finished(from) and @rank(from) < rank {
      0 <= @rank(to) < rank
    }
  }
}

spec fn Search.is_sealed(self) -> Bool {
  opaque
  @is_sealed_below(@visited)
    and every depth in 0..=@path.size { @is_sealed_below(@rank(@visit_at(depth).node)) }
}

spec fn Search.all_have_ways_up(self) -> Bool {
  opaque
  every depth in 0..=@path.size {
    @has_ways_up(@visit_at(depth).node, @visit_at(depth).lowest_rank, @share_end(depth))
  }
}

spec fn Search.has_its_ways(self) -> Bool {
  @is_sealed() and @all_have_ways_up() and @has_ways_in()
}

proof fn empty_way(state: Search, node: Int) {
  claim state.has_way(node, node)

  empty_route(state.settled_arcs(), node)
}

proof fn one_step_way(state: Search, edge: Int) {
  require 0 <= edge < state.arcs.size, state.is_settled(state.arcs[edge])
  claim state.has_way(state.arcs[edge].from, state.arcs[edge].to)

  one_step(state.settled_arcs(), state.arcs[edge].from, state.arcs[edge].to)
}

proof fn ways_join(state: Search, from: Int, via: Int, to: Int) {
  about state.has_way(from, via), state.has_way(via, to)
  claim if state.has_way(from, via) and state.has_way(via, to) { state.has_way(from, to) }

  routes_join(state.settled_arcs(), from, via, to)
}

// Whether a move left the settled arcs, the finished nodes and the ranks so far as they were.
spec fn Search.follows(self, before: Search) -> Bool {
  @links == before.links
    and @is_on_a_path()
    and before.is_on_a_path()
    and (every edge in before.bridges { @bridges.has(edge) })
    and (every edge, arc in before.arcs {
      if before.is_settled(arc) { @arcs[edge] == arc }
    })
    and (every node: Int {
      if before.is_finished(node) { @is_finished(node) }
    })
    and every node: Int {
      @rank(node) == before.rank(node)
        or (before.rank(node) == unvisited and @rank(node) == before.visited)
    }
}

proof fn ways_stay(before: Search, after: Search) {
  require after.follows(before)
  claim every from: Int, to: Int {
    if before.has_way(from, to) { after.has_way(from, to) }
  } by {
    crossings_stay(before.links.graph, before.bridges, after.bridges)
    route_stays(before.settled_arcs(), after.settled_arcs(), from, to)
  }
}

proof fn ways_up_stay(before: Search, after: Search) {
  require after.follows(before), before.all_have_ways_up()
  claim every depth in 0..=before.path.size {
    after.has_ways_up(
      before.visit_at(depth).node,
      before.visit_at(depth).lowest_rank,
      before.share_end(depth),
    )
  } by {
    share_keeps_ways(before, after, before.visit_at(depth), before.share_end(depth))
  }
}

proof fn share_keeps_ways(before: Search, after: Search, visit: Visit, end: Int) {
  require after.follows(before), before.is_in_range(visit), end <= before.visited
  require before.has_ways_up(visit.node, visit.lowest_rank, end)
  claim after.has_ways_up(visit.node, visit.lowest_rank, end)

  ways_stay(before, after)
}

proof fn first_ways(state: Search) {
  require state.is_on_a_path(), state.path.is_empty(), state.visited == 1
  claim state.has_its_ways()

  prove every node in 0..state.ranks.size {
    not state.is_finished(node) and state.has_way(node, node)
  } by {
    empty_way(state, node)
  }
}

// Whether this is the state just after going down that link.
spec fn Search.is_down_from(self, before: Search, link: Link) -> Bool {
  before.is_on_a_path()
    and @is_on_a_path()
    and @links == before.links
    and @bridges == before.bridges
    and before.is_next_exit(link)
    and before.rank(link.neighbor) == unvisited
    and @visit.node == link.neighbor
    and @visit.lowest_rank == before.visited
    and @visited == before.visited + 1
    and @ranks == before.ranks.with_item_at(link.neighbor, before.visited)
    and @arcs
      == before.arcs.with_item_at(link.edge, Arc { from: before.visit.node, to: link.neighbor })
    and @path == before.path + [Visit { ..before.visit, exits_tried: before.visit.exits_tried + 1 }]
}

proof fn ways_after_descent(before: Search, after: Search, link: Link) {
  require after.is_down_from(before, link), before.has_its_ways()
  claim after.has_its_ways()

  prove every node: Int { after.is_finished(node) == before.is_finished(node) }
  prove after.follows(before)

  ways_stay(before, after)
  prove after.has_ways_in()
  prove after.is_sealed()
  ways_up_stay(before, after)
  empty_way(after, link.neighbor)
  prove after.has_ways_up(link.neighbor, before.visited, after.visited)
}

// Whether this is the state just after passing that link.
spec fn Search.is_past(self, before: Search, link: Link) -> Bool {
  before.is_on_a_path()
    and @is_on_a_path()
    and @links == before.links
    and @bridges == before.bridges
    and before.is_next_exit(link)
    and before.rank(link.neighbor) != unvisited
    and @visit.node == before.visit.node
    and @visited == before.visited
    and @ranks == before.ranks
    and @path == before.path
    and if @rank(link.neighbor) < @rank(@visit.node) and link.edge != @visit.entrance {
      @arcs == before.arcs.with_item_at(link.edge, Arc { from: @visit.node, to: link.neighbor })
        and @visit.lowest_rank == min(before.visit.lowest_rank, @rank(link.neighbor))
    } else {
      @arcs == before.arcs and @visit.lowest_rank == before.visit.lowest_rank
    }
}

proof fn ways_after_passing(before: Search, after: Search, link: Link) {
  require after.is_past(before, link), before.has_its_ways()
  claim after.has_its_ways()

  prove every node: Int { after.is_finished(node) == before.is_finished(node) }

  ways_stay(before, after)
  prove after.has_ways_in()
  prove after.is_sealed()
  ways_up_stay(before, after)
  prove after.has_ways_up(after.visit.node, before.visit.lowest_rank, after.visited)
  if after.visit.lowest_rank != before.visit.lowest_rank { one_step_way(after, link.edge) }
  prove after.has_ways_up(after.visit.node, after.visit.lowest_rank, after.visited)
}

proof fn ways_after_finishing(before: Search, after: Search, entrance: Int) {
  require after.is_back_from(before, entrance), before.has_its_ways()
  claim after.has_its_ways()

  one_more_finished(before, after, entrance)
  sealed_after_finishing(before, after, entrance)
  ways_up_after_finishing(before, after, entrance)
  way_into_finished(before, after, entrance)
  ways_stay(before, after)
  prove after.has_ways_in()
}

proof fn one_more_finished(before: Search, after: Search, entrance: Int) {
  require after.is_back_from(before, entrance)
  claim every node: Int {
    after.is_finished(node) == (before.is_finished(node) or node == before.visit.node)
  }

  claim after.follows(before)
}

proof fn sealed_after_finishing(before: Search, after: Search, entrance: Int) {
  require after.is_back_from(before, entrance), before.is_sealed()
  claim after.is_sealed()

  one_more_finished(before, after, entrance)
  exits_are_all_known(before)
  prove after.is_sealed_below(after.visited)
  prove every depth in 0..=after.path.size {
    after.is_sealed_below(after.rank(after.visit_at(depth).node))
  } by {
    prove after.visit_at(depth).node == before.visit_at(depth).node
    prove before.rank(before.visit_at(depth).node)
      < before.rank(before.visit_at(before.path.size).node)
  }
}

// The child has a way to the parent's share or above it, and so the child's share has too.
proof fn ways_up_after_finishing(before: Search, after: Search, entrance: Int) {
  require after.is_back_from(before, entrance), before.all_have_ways_up()
  claim after.all_have_ways_up()

  child = before.visit
  parent = before.path[before.path.size - 1]
  one_more_finished(before, after, entrance)
  ways_up_stay(before, after)
  prove before.visit_at(before.path.size) == child
    and before.visit_at(before.path.size - 1) == parent
  one_step_way(after, entrance)
  shares_merge(after, parent, child)
}

proof fn shares_merge(state: Search, parent: Visit, child: Visit) {
  require state.has_ranks(),
    state.is_in_range(parent),
    state.is_in_range(child),
    state.rank(parent.node) < state.rank(child.node)
  require state.has_ways_up(parent.node, parent.lowest_rank, state.rank(child.node))
  require state.has_ways_up(child.node, child.lowest_rank, state.visited)
  require if child.lowest_rank == state.rank(child.node) {
    state.has_way(child.node, parent.node)
  } else {
    state.has_way(parent.node, child.node)
  }

  spec lowest = min(parent.lowest_rank, child.lowest_rank)
  claim state.has_ways_up(parent.node, lowest, state.visited)
}

// The entrance leads to the finished node. If that was turned, and isn't a bridge, some fixed edge
// leads into its branch from a node that isn't finished, and all of the branch has a way up to it.
proof fn way_into_finished(before: Search, after: Search, entrance: Int) {
  require after.is_back_from(before, entrance), before.has_its_ways()
  claim any from in 0..after.ranks.size {
    not after.is_finished(from) and after.has_way(from, before.visit.node)
  }

  child = before.visit
  one_more_finished(before, after, entrance)
  one_step_way(after, entrance)
  if child.lowest_rank < before.rank(child.node) { return }
  if before.bridges.has(entrance) {
    bridge_is_a_way(after, entrance, after.visit.node, child.node)
    return
  }

  surplus_counts_ways_in(before)
  edges = before.links.graph.edges
  index = edges.find_where(
    edge => edge.is_fixed and before.is_in_branch(edge.to) and not before.is_in_branch(edge.from)
  ) else never
  way_in = edges[index]
  prove before.visit_at(before.path.size) == child
  prove before.is_sealed_below(before.rank(child.node))
  prove before.links.graph.can_go(index, way_in.from, way_in.to)
  prove not after.is_finished(way_in.from)
  prove every visit in before.path { before.rank(visit.node) < before.rank(child.node) }
  prove after.is_finished(way_in.to)
  one_step_way(after, index)
  prove before.has_ways_up(child.node, child.lowest_rank, before.visited)
  prove before.has_way(way_in.to, child.node)
  ways_stay(before, after)
  prove after.has_way(way_in.from, child.node)
}

proof fn ways_reach_everywhere(state: Search) {
  require state.is_on_a_path(),
    state.has_its_ways(),
    state.path.is_empty(),
    state.visited == state.ranks.size

  spec walkable = state.arcs + crossings(state.links.graph, state.bridges)
  claim state.links.graph.is_all_reachable(walkable)
  claim if state.bridges.is_empty() { walkable == state.arcs }

  prove state.has_ways_up(0, 0, state.visited)

  // Everyone has a way to node 0, and a way from it.
  prove every node in 0..state.ranks.size { state.has_way(node, 0) }
  prove every node in 0..state.ranks.size { state.has_way(0, node) }
  prove every from in 0..state.ranks.size {
    every to in 0..state.ranks.size { has_route(walkable, from, to) }
  } by {
    // Anyone can go by way of node 0.
    ways_join(state, from, 0, to)
    route_stays(state.settled_arcs(), walkable, from, to)
  }
}
