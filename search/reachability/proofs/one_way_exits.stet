// A visit's `lowest_rank` accounts for every exit that has been tried, so an obstacle is real.
part of one_way

spec fn Search.knows_its_exits(self) -> Bool {
  opaque
  every depth in 0..=@path.size { @bounds_exits(@visit_at(depth), @share_end(depth)) }
}

// Whether no exit that has been tried from the visit's share leads below its lowest rank, apart
// from the entrance. The other nodes of the share have had all their exits tried.
spec fn Search.bounds_exits(self, visit: Visit, end: Int) -> Bool {
  @is_in_range(visit)
    and (every link in @links.exits_at(visit.node)[..visit.exits_tried] {
      link.edge == visit.entrance or @rank(link.neighbor) >= visit.lowest_rank
    })
    and every edge: Int, from: Int, to: Int {
      if @links.graph.can_go(edge, from, to) and @rank(visit.node) < @rank(from) < end {
        @rank(to) >= visit.lowest_rank
      }
    }
}

// Whether all of the current visit's exits have been tried.
spec fn Search.is_done_here(self) -> Bool {
  @is_on_a_path() and @knows_its_exits() and @exits_left() == 0
}

spec fn Search.is_in_branch(self, node: Int) -> Bool { @rank(node) >= @rank(@visit.node) }

// Whether any way out of the current branch, other than its entrance, leads to that rank or higher.
spec fn Search.has_no_exit_below(self, rank: Int) -> Bool {
  every edge: Int, from: Int, to: Int {
    if @links.graph.can_go(edge, from, to) and @is_in_branch(from) {
      edge == @visit.entrance or @rank(to) >= rank
    }
  }
}

proof fn exits_are_all_known(state: Search) {
  require state.is_done_here()
  claim state.has_no_exit_below(state.visit.lowest_rank)

  prove state.bounds_exits(state.visit, state.visited)
}

// No fixed edge leaves a branch that's shut in, so its surplus is the number that enter it.
proof fn surplus_counts_ways_in(state: Search) {
  require state.is_done_here(), state.has_no_exit()
  claim (state.visit.fixed_surplus != 0) == any edge in state.links.graph.edges {
    edge.is_fixed and state.is_in_branch(edge.to) and not state.is_in_branch(edge.from)
  }

  exits_are_all_known(state)
  graph = state.links.graph
  low = state.rank(state.visit.node)
  prove state.visit.fixed_surplus == surplus(graph, state.ranks, low, state.visited)

  closed_surplus(graph, state.ranks, low, state.visited)
}

proof fn closed_surplus(graph: Graph, ranks: [Int], low: Int, end: Int) {
  require every edge in graph.edges {
    if edge.is_fixed and is_ranked_in(ranks, edge.from, low, end) {
      is_ranked_in(ranks, edge.to, low, end)
    }
  }

  claim surplus(graph, ranks, low, end) == graph.edges.count(
    edge => edge.is_fixed
      and is_ranked_in(ranks, edge.to, low, end)
      and not is_ranked_in(ranks, edge.from, low, end)
  )
}

// Only the entrance could lead out of a branch that's shut in, in the words of the obstacles.
proof fn branch_is_shut(state: Search, branch: [Int]) {
  require state.is_done_here(), state.has_no_exit()
  require state.is_branch(branch)
  claim state.links.graph.is_node_set(branch)
  claim every index, edge in state.links.graph.edges {
    if index == state.visit.entrance {
      branch.has(edge.from) != branch.has(edge.to) and (not edge.is_fixed or branch.has(edge.to))
    } else if branch.has(edge.from) != branch.has(edge.to) {
      edge.is_fixed and branch.has(edge.to)
    }
  } by {
    exits_are_all_known(state)
  }
}

spec fn Search.is_branch(self, nodes: [Int]) -> Bool {
  is_rising(nodes)
    and (every node in nodes { @links.graph.has_node(node) })
    and every node in 0..@links.graph.node_count { nodes.has(node) == @is_in_branch(node) }
}

// What `is_shut_in` returns.
spec fn Search.has_no_exit(self) -> Bool { @visit.lowest_rank == @rank(@visit.node) }

spec fn Search.can_turn(self, entrance: Int) -> Bool {
  @links.graph.edges.get(entrance) is some(edge)
    and not edge.is_fixed
    and (@visit.fixed_surplus != 0 or @bridges.has(entrance))
}

// Whether this is the state just after `before`'s visit has finished.
spec fn Search.is_back_from(self, before: Search, entrance: Int) -> Bool {
  child = before.visit
  before.is_done_here()
    and @is_on_a_path()
    and @links == before.links
    and @bridges == before.bridges
    and child.entrance == entrance
    and @ranks == before.ranks
    and @visited == before.visited
    and before.path.last() is some(parent)
    and @path == before.path[..before.path.size - 1]
    and @visit.node == parent.node
    and @visit.entrance == parent.entrance
    and @visit.exits_tried == parent.exits_tried
    and @visit.lowest_rank == min(parent.lowest_rank, child.lowest_rank)
    and if child.lowest_rank == @rank(child.node) {
      before.can_turn(entrance)
        and @arcs == before.arcs.with_item_at(entrance, Arc { from: child.node, to: parent.node })
    } else {
      @arcs == before.arcs
    }
}

proof fn exits_after_finishing(before: Search, after: Search, entrance: Int) {
  require after.is_back_from(before, entrance)
  claim after.knows_its_exits()

  exits_are_all_known(before)
  top = after.path.size
  prove before.bounds_exits(before.visit_at(top), before.share_end(top))
  prove after.bounds_exits(after.visit, after.visited)
  prove every depth in 0..top {
    after.bounds_exits(after.visit_at(depth), after.share_end(depth))
  } by {
    prove after.share_end(depth) == before.share_end(depth)
    prove before.bounds_exits(before.visit_at(depth), before.share_end(depth))
  }
}
