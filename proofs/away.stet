// Why the covers of a graph are just the orientations of the graph that's been handed over.
part of orient

// Whether this is what becomes of an edge that someone who's here can take.
spec fn Edge.is_handover_of(self, edge: Edge, away: [Int]) -> Bool {
  not edge.is_forced_on(away)
    and self
      == if away.has(edge.to) {
        Edge { from: edge.to, to: edge.from, is_fixed: true }
      } else {
        Edge { ..edge, is_fixed: edge.is_fixed or away.has(edge.from) }
      }
}

spec fn Graph.is_handover_of(self, graph: Graph, away: [Int]) -> Bool {
  @node_count == graph.node_count
    and @edges.size == graph.edges.size
    and every index, edge in @edges { edge.is_handover_of(graph.edges[index], away) }
}

proof fn covers_are_orientations(graph: Graph, rota: Graph, away: [Int], arcs: [Arc]) {
  require rota.is_handover_of(graph, away)
  claim graph.is_cover(arcs, away) == rota.is_orientation(arcs)
}

proof fn even_spread_is_best_cover(graph: Graph, rota: Graph, away: [Int], arcs: [Arc]) {
  require rota.is_handover_of(graph, away), rota.is_orientation(arcs)
  require rota.is_most_even(arcs), rota.is_best_from_the_top(arcs)
  claim graph.is_most_even_cover(arcs, away) and graph.is_best_cover_from_the_top(arcs, away)
  claim if graph.is_most_even_cover(graph.written(), away) {
    rota.written() == graph.written() and rota.is_most_even(rota.written())
  }

  covers_are_orientations(graph, rota, away, arcs)
  prove every other: List<Arc> { graph.is_cover(other, away) == rota.is_orientation(other) }
}
