// Lemmas about site plans.
part of orient

// Whether, of the edges within zones, that's the only one with just one end flagged.
internal spec fn Graph.splits_a_zone(self, labels: [Int], side: [Bool], bridge: Int) -> Bool {
  labels.size == @node_count and side.size == @node_count and every index, edge in @edges {
    (labels[edge.from] == labels[edge.to] and side[edge.from] != side[edge.to]) == (index == bridge)
  }
}

internal spec fn Graph.is_bridge_in_zone(self, labels: [Int], edge: Int) -> Bool {
  opaque
  any side: List<Bool> { @splits_a_zone(labels, side, edge) }
}

internal proof fn split_shows(graph: Graph, labels: [Int], side: List<Bool>, edge: Int) {
  require graph.splits_a_zone(labels, side, edge)
  claim graph.is_bridge_in_zone(labels, edge)
}
