// Lemmas about loads.
part of orient

internal spec fn Graph.fits_levels(self, arcs: [Arc], levels: [Int]) -> Bool {
  @is_orientation(arcs)
    and levels.size == @node_count
    and (every node, level in levels { level <= load(arcs, node) <= level + 1 })
    and every index, arc in arcs { @edges[index].is_fixed or levels[arc.to] <= levels[arc.from] }
}

// The nodes whose level is at least `mark` are *high*. They're the only ones with load above the
// mark, and they hold only the edges that they must. So no other directions leave them less.
proof fn levels_show_evenness(graph: Graph, arcs: [Arc], levels: [Int]) {
  require graph.fits_levels(arcs, levels)
  claim graph.is_most_even(arcs)

  prove every other: List<Arc>, mark: Int {
    if graph.is_orientation(other) { graph.excess(arcs, mark) <= graph.excess(other, mark) }
  } by {
    least_excess(graph, arcs, levels, other, mark)
  }
}

spec fn is_high(levels: [Int], mark: Int, node: Int) -> Bool {
  0 <= node < levels.size and levels[node] >= mark
}

// The number of arcs that point to a high node whose number is less than `end`.
spec fn high_load(arcs: [Arc], levels: [Int], mark: Int, end: Int) -> Int {
  arcs.count(arc => arc.to < end and is_high(levels, mark, arc.to))
}

spec fn excess_before(arcs: [Arc], mark: Int, end: Int) -> Int {
  range_list(0, end).sum(node => max(load(arcs, node) - mark, 0))
}

proof fn least_excess(graph: Graph, arcs: [Arc], levels: [Int], other: [Arc], mark: Int) {
  require graph.fits_levels(arcs, levels), graph.is_orientation(other)
  claim graph.excess(arcs, mark) <= graph.excess(other, mark)

  excess_follows_high_load(arcs, levels, other, mark, graph.node_count)
}

proof fn excess_follows_high_load(arcs: [Arc], levels: [Int], other: [Arc], mark: Int, end: Int) {
  require 0 <= end <= levels.size
  require every node, level in levels { level <= load(arcs, node) <= level + 1 }
  decreases end
  claim excess_before(other, mark, end) - excess_before(arcs, mark, end)
    >= high_load(other, levels, mark, end) - high_load(arcs, levels, mark, end)

  if end == 0 { return }
  excess_follows_high_load(arcs, levels, other, mark, end - 1)

  // The last node adds to the high load only if it's high.
  high_load_step(arcs, levels, mark, end - 1)

  // The same goes for the other directions.
  high_load_step(other, levels, mark, end - 1)
}

proof fn high_load_step(arcs: [Arc], levels: [Int], mark: Int, node: Int) {
  claim high_load(arcs, levels, mark, node + 1)
    == high_load(arcs, levels, mark, node)
      + if is_high(levels, mark, node) { load(arcs, node) } else { 0 }
}

// If the most even spread has a load above the limit, then every spread does.
proof fn even_spread_is_lowest(graph: Graph, spread: Spread, limit: Int) {
  require graph.is_even_spread(spread), any busy in spread.loads { busy > limit }
  claim graph.must_exceed(limit)

  prove graph.excess(spread.arcs, limit) > 0
}

// Where two spreads first differ, the one with more nodes has more excess above the next mark down.
proof fn even_is_best_from_the_top(graph: Graph, arcs: [Arc]) {
  require graph.is_orientation(arcs), graph.is_most_even(arcs)
  claim graph.is_best_from_the_top(arcs)

  prove every other: List<Arc>, mark: Int {
    if graph.is_orientation(other) and graph.are_tied_above(arcs, other, mark) {
      graph.count_with_load(arcs, mark) <= graph.count_with_load(other, mark)
    }
  } by {
    tied_excess(graph, arcs, other, mark)
    lower_mark(graph, arcs, mark)
    lower_mark(graph, other, mark)
  }
}

spec fn count_above(graph: Graph, arcs: [Arc], mark: Int) -> Int {
  range_list(0, graph.node_count).count(node => load(arcs, node) > mark)
}

proof fn lower_mark(graph: Graph, arcs: [Arc], mark: Int) {
  claim count_above(graph, arcs, mark - 1)
    == count_above(graph, arcs, mark) + graph.count_with_load(arcs, mark)
  claim graph.excess(arcs, mark - 1)
    == graph.excess(arcs, mark) + count_above(graph, arcs, mark - 1)
}

proof fn tied_excess(graph: Graph, arcs: [Arc], other: [Arc], mark: Int) {
  require arcs.size == other.size, graph.are_tied_above(arcs, other, mark)
  decreases arcs.size - mark
  claim graph.excess(arcs, mark) == graph.excess(other, mark)
  claim count_above(graph, arcs, mark) == count_above(graph, other, mark)

  if mark >= arcs.size { return }
  tied_excess(graph, arcs, other, mark + 1)
  lower_mark(graph, arcs, mark + 1)
  lower_mark(graph, other, mark + 1)
}
