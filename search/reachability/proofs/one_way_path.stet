// The search is always at the end of a path from node 0, which keeps it in bounds and makes it end.
part of one_way

// The visit at that depth of the path. The deepest is the current one.
spec fn Search.visit_at(self, depth: Int) -> Visit {
  if 0 <= depth < @path.size { @path[depth] } else { @visit }
}

spec fn Search.rank(self, node: Int) -> Int { @ranks.get(node) else unvisited }

// A visit's *share* is what it has found so far, apart from the deeper visits' shares. That's the
// nodes whose ranks go from its own up to this one.
spec fn Search.share_end(self, depth: Int) -> Int {
  if depth < @path.size { @rank(@visit_at(depth + 1).node) } else { @visited }
}

spec fn Search.exits_left(self) -> Int {
  if not @links.graph.has_node(@visit.node) { return 0 }
  @links.exits_at(@visit.node).size - @visit.exits_tried
}

spec fn Search.is_next_exit(self, link: Link) -> Bool {
  @links.graph.has_node(@visit.node)
    and @links.exits_at(@visit.node).get(@visit.exits_tried) == link
}

spec fn Search.is_on_a_path(self) -> Bool {
  opaque

  claim if result {
    @links.graph.is_orientation(@arcs) and @has_ranks() and @is_in_range(@visit)
  } by {
    // Without this, the proof only just passes here, and may not in a program that imports us.
    deepest_is_in_range(self)
  }

  claim if result {
    if @path.last() is some(parent) {
      @is_in_range(parent)
        and @leads_down(parent, @visit)
        and @rank(parent.node) < @rank(@visit.node)
    } else {
      @visit.node == 0 and @visit.entrance is none
    }
  }

  @links.graph.is_orientation(@arcs)
    and @has_ranks()
    and @visit_at(0).node == 0
    and @visit_at(0).entrance is none
    and (every depth in 0..=@path.size { @is_in_range(@visit_at(depth)) })
    and (every depth in 0..@path.size { @leads_down(@path[depth], @visit_at(depth + 1)) })
    and (every deeper in 0..=@path.size {
      every depth in 0..deeper { @rank(@path[depth].node) < @rank(@visit_at(deeper).node) }
    })
    and every depth in 0..=@path.size {
      @visit_at(depth).fixed_surplus
        == surplus(@links.graph, @ranks, @rank(@visit_at(depth).node), @share_end(depth))
    }
}

proof fn deepest_is_in_range(state: Search) {
  claim state.is_in_range(state.visit_at(state.path.size)) == state.is_in_range(state.visit)
}

// Whether each node that has been visited has a rank of its own.
spec fn Search.has_ranks(self) -> Bool {
  @ranks.size == @links.graph.node_count
    and @rank(0) == 0
    and @visited == @ranks.count(rank => rank != unvisited)
    and (every rank in @ranks { unvisited <= rank < @visited })
    and every a in 0..@ranks.size {
      every b in 0..@ranks.size { a == b or @ranks[a] == unvisited or @ranks[a] != @ranks[b] }
    }
}

spec fn Search.is_in_range(self, visit: Visit) -> Bool {
  @links.graph.has_node(visit.node)
    and 0 <= visit.lowest_rank <= @rank(visit.node)
    and 0 <= visit.exits_tried <= @links.exits_at(visit.node).size
}

// Whether the child's entrance points to it from the parent.
spec fn Search.leads_down(self, parent: Visit, child: Visit) -> Bool {
  child.entrance is some(edge)
    and 0 <= edge < @arcs.size
    and @arcs[edge].from == parent.node
    and @arcs[edge].to == child.node
}

spec fn is_ranked_in(ranks: [Int], node: Int, low: Int, end: Int) -> Bool {
  0 <= node < ranks.size and low <= ranks[node] < end
}

// How many more fixed edges enter the nodes with those ranks than leave them.
spec fn surplus(graph: Graph, ranks: [Int], low: Int, end: Int) -> Int {
  opaque

  claim -graph.edges.size <= result <= graph.edges.size

  graph.edges.count(edge => edge.is_fixed and is_ranked_in(ranks, edge.to, low, end))
    - graph.edges.count(edge => edge.is_fixed and is_ranked_in(ranks, edge.from, low, end))
}

proof fn surpluses_add(graph: Graph, ranks: [Int], low: Int, middle: Int, end: Int) {
  require low <= middle <= end
  claim surplus(graph, ranks, low, end)
    == surplus(graph, ranks, low, middle) + surplus(graph, ranks, middle, end)
}

// Giving a node the next rank leaves the surplus of the earlier ranks as it was.
proof fn surplus_of_a_new_rank(graph: Graph, ranks: [Int], node: Int, next: Int) {
  require 0 <= node < ranks.size, ranks[node] == unvisited, every rank in ranks { rank < next }

  spec after = ranks.with_item_at(node, next)
  claim every low in 0..=next {
    every end in 0..=next {
      surplus(graph, after, low, end) == surplus(graph, ranks, low, end)
    }
  }

  claim surplus(graph, after, next, next + 1)
    == graph.edges.count(edge => edge.is_fixed and edge.to == node)
      - graph.edges.count(edge => edge.is_fixed and edge.from == node)
}
