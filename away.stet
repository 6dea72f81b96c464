// Spreading the load while some nodes are away. Each edge at such a node is fixed to point to its
// other end, which leaves an ordinary spread to be found.
part of orient

// Why there's no spread for an away list. Either it has a number that isn't a node of the graph, or
// the edge at that position can only point to a node that's away.
pub type NoCover = no_such_node(Int) | nobody_can_take(Int)

NoCover is Shown {
  fn text(self) -> Text {
    match self {
      :no_such_node(node) => "node {node} is listed as away, but isn't in the graph"
      :nobody_can_take(edge) => "edge {edge} can only go to a node that's away"
    }
  }
}

// Gives no edge to a node that's away, and spreads the others' load as evenly as that allows. If
// the edges already do both as they're written, none is turned. A fixed edge still never changes,
// so one that points to an away node is refused, as is any edge with both ends away.
pub fn Graph.spread_load_while_away(self, away: [Int]) -> Spread fails NoCover uses nothing {
  claim if succeeds {
    @is_cover(result.arcs, away) and @has_loads(result.arcs, result.loads)
  }

  claim if succeeds {
    every node in away { result.loads.get(node) == 0 }
  }

  // No other way of covering for them is more even, in either of `spread_load`'s senses.
  claim if succeeds { @is_most_even_cover(result.arcs, away) }
  claim if succeeds { @is_best_cover_from_the_top(result.arcs, away) }

  claim if succeeds and @is_most_even_cover(@written(), away) { result.arcs == @written() }
  claim if away.is_empty() { succeeds and result == @spread_load() }

  // A refusal names the first number that isn't a node, or else the first edge that's stranded.
  claim if fails :no_such_node(stray) { away.first_where(node => not @has_node(node)) == stray }
  claim if fails :nobody_can_take(index) {
    @has_nodes(away) and @edges.find_where(edge => edge.is_forced_on(away)) == index
  }

  // Nobody is turned away who could have been covered for.
  claim succeeds == (@has_nodes(away) and @can_cover(away))
  claim never panics
  claim terminates

  rota = @handed_over(@away_flags(away), proof_only(away))
  spread = rota.spread_load()
  proof even_spread_is_best_cover(self, rota, away, spread.arcs)
  spread
}

// An away list's order and repeats make no difference to the spread, or to whether there is one.
pub proof fn Graph.away_order_is_ignored(self, away: [Int], other: [Int]) {
  require every node: Int { away.has(node) == other.has(node) }
  claim @has_nodes(away) == @has_nodes(other) and @can_cover(away) == @can_cover(other)
  claim if @has_nodes(away) and @can_cover(away) {
    @spread_load_while_away(away) == @spread_load_while_away(other)
  }
}

// Returns whether each node is away.
fn Graph.away_flags(self, away: [Int]) -> List<Bool> fails NoCover {
  claim succeeds == @has_nodes(away)
  claim if succeeds {
    result.size == @node_count and every node, flag in result { flag == away.has(node) }
  }

  claim if fails {
    fails :no_such_node(stray) and away.first_where(node => not @has_node(node)) == stray
  }

  claim never panics

  var is_away = List.filled(@node_count, false)
  for node in away {
    if not 0 <= node < @node_count { fail :no_such_node(node) }
    is_away[node] = true
  }

  is_away
}

// Returns the same graph, but with each edge at an away node fixed to point to its other end.
fn Graph.handed_over(self, is_away: [Bool], away: ProofOnly<List<Int>>) -> Graph fails NoCover {
  proved require is_away.size == @node_count
  proved require every node, flag in is_away { flag == away.has(node) }
  claim if succeeds { result.is_handover_of(self, away) }
  claim if fails {
    fails :nobody_can_take(index) and @edges.find_where(edge => edge.is_forced_on(away)) == index
  }

  claim never panics

  var edges = copy @edges
  for index, edge in @edges {
    // The edges so far have been handed over, and none of them was stranded.
    invariant every done in 0..index { edges[done].is_handover_of(@edges[done], away) }

    if is_away[edge.to] {
      if edge.is_fixed or is_away[edge.from] { fail :nobody_can_take(index) }
      edges[index] = Edge.fixed(edge.to, edge.from)
    } else if is_away[edge.from] {
      edges[index] = Edge.fixed(edge.from, edge.to)
    }
  }

  Graph { node_count: @node_count, edges }
}

pub spec fn Graph.has_nodes(self, nodes: [Int]) -> Bool {
  every node in nodes { 0 <= node < @node_count }
}

// Whether each edge has a direction that it may be given, and none points to a node that's away.
pub spec fn Graph.is_cover(self, arcs: [Arc], away: [Int]) -> Bool {
  @is_orientation(arcs) and every arc in arcs { not away.has(arc.to) }
}

pub spec fn Graph.can_cover(self, away: [Int]) -> Bool {
  any arcs: List<Arc> { @is_cover(arcs, away) }
}

// Whether this is a cover, and no other puts less load above any mark.
pub spec fn Graph.is_most_even_cover(self, arcs: [Arc], away: [Int]) -> Bool {
  @is_cover(arcs, away) and every other: List<Arc>, mark: Int {
    if @is_cover(other, away) { @excess(arcs, mark) <= @excess(other, mark) }
  }
}

// Whether any other cover has more nodes at the highest load where the two differ.
pub spec fn Graph.is_best_cover_from_the_top(self, arcs: [Arc], away: [Int]) -> Bool {
  every other: List<Arc>, mark: Int {
    if @is_cover(other, away) and @are_tied_above(arcs, other, mark) {
      @count_with_load(arcs, mark) <= @count_with_load(other, mark)
    }
  }
}
