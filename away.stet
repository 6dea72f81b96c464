// Spreading the load while some nodes are away. Each edge at such a node is fixed to point to its
// other end, which leaves an ordinary spread to be found.
part of orient

// Why there's no spread for an away list. Either it has a number that isn't a node of the graph, or
// the edge at that position can only point to a node that's away.
pub type NoCover = no_such_node(Int) | nobody_can_take(Int)

NoCover is Shown {
  fn text(self) -> Text {
    match self {
      :no_such_node(node) => "node {node} is listed as away, but isn't in the graph"
      :nobody_can_take(edge) => "edge {edge} can only go to a node that's away"
    }
  }
}

// Gives no edge to a node that's away, and spreads the others' load as evenly as that allows. If
// the edges already do both as they're written, none is turned. A fixed edge still never changes,
// so one that points to an away node is refused, as is any edge with both ends away.
pub fn Graph.spread_load_while_away(self, away: [Int]) -> Spread fails NoCover uses nothing {
  @handed_over(@away_flags(away)).spread_load()
}

// Returns whether each node is away.
fn Graph.away_flags(self, away: [Int]) -> List<Bool> fails NoCover {
  var is_away = List.filled(@node_count, false)
  for node in away {
    if not 0 <= node < @node_count { fail :no_such_node(node) }
    is_away[node] = true
  }

  is_away
}

// Returns the same graph, but with each edge at an away node fixed to point to its other end.
fn Graph.handed_over(self, is_away: [Bool]) -> Graph fails NoCover {
  proved require is_away.size == @node_count

  var edges = copy @edges
  for index, edge in @edges {
    if is_away[edge.to] {
      if edge.is_fixed or is_away[edge.from] { fail :nobody_can_take(index) }
      edges[index] = Edge.fixed(edge.to, edge.from)
    } else if is_away[edge.from] {
      edges[index] = Edge.fixed(edge.from, edge.to)
    }
  }

  Graph { node_count: @node_count, edges }
}
