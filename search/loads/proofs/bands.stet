// The groups that are waiting have their loads in rising bands, and load can't pass from a band to
// a lower one. A group whose loads are within one gets a level, so in the end every node has one.
part of path_reversal

// The slot of a node that has its level.
const settled = -1

spec data Bands {
  // The position of each node's group in the list of those that are waiting.
  slots: List<Int>,
  // The loads of the group in a slot are between that slot's mark and the next one.
  marks: List<Int>,
  levels: List<Int>,
}

// One band, which has every node.
spec fn Bands.first(graph: Graph) -> Bands {
  zeros = range_list(0, graph.node_count).map(_ => 0)
  Bands { slots: zeros, marks: [0, graph.edges.size + 1], levels: zeros }
}

spec fn Bands.top(self) -> Int { @marks.last() else 0 }

// A split adds a band and keeps the top mark. Settling takes one away, and lowers the top mark.
spec fn Bands.work_left(self) -> Int { 2 * @top() + 1 - @marks.size }

spec fn Bands.fit(self, state: Balancer, groups: [List<Int>]) -> Bool {
  opaque

  claim if result { @work_left() >= 0 }

  graph = state.links.graph
  state.is_at_rest()
    and @slots.size == graph.node_count
    and @levels.size == graph.node_count
    and @marks.size == groups.size + 1
    and (every slot, mark in @marks {
      slot <= mark and every lower in @marks[..slot] { lower < mark }
    })
    and (every slot, group in groups {
      every node in group { graph.has_node(node) and @slots[node] == slot }
    })
    and (every node, slot in @slots {
      if slot == settled {
        @top() <= @levels[node] <= state.loads[node] <= @levels[node] + 1
      } else {
        0 <= slot < groups.size
          and groups[slot].has(node)
          and @marks[slot] <= state.loads[node] <= @marks[slot + 1]
      }
    })
    and every edge, arc in state.arcs {
      graph.edges[edge].is_fixed or @is_no_higher(arc.to, arc.from)
    }
}

// Whether the holder's band or level is no higher than the other node's.
spec fn Bands.is_no_higher(self, holder: Int, other: Int) -> Bool {
  0 <= holder < @slots.size == @levels.size
    and 0 <= other < @slots.size
    and if @slots[holder] == settled {
      @slots[other] == settled and @levels[holder] <= @levels[other]
    } else {
      @slots[other] == settled or @slots[holder] <= @slots[other]
    }
}

// The bands once the last group has been given that level.
spec fn Bands.after_settling(self, level: Int) -> Bands {
  require @marks.size >= 2, @slots.size == @levels.size

  last = @marks.size - 2
  Bands {
    slots: @slots.map(slot => if slot == last { settled } else { slot }),
    marks: @marks[..last + 1],
    levels: range_list(0, @slots.size)
      .map(node => if @slots[node] == last { level } else { @levels[node] }),
  }
}

// The bands once the last group has been split at the target.
spec fn Bands.after_split(self, target: Int, heavy: [Int]) -> Bands {
  require @marks.size >= 2

  last = @marks.size - 2
  Bands {
    slots: range_list(0, @slots.size)
      .map(node => if heavy.has(node) { last + 1 } else { @slots[node] }),
    marks: @marks[..last + 1] + [target, @top()],
    levels: @levels,
  }
}

// Whether those are the group's least and greatest loads.
spec fn Balancer.has_range(self, group: [Int], lightest: Int, heaviest: Int) -> Bool {
  (every node in group {
    0 <= node < @loads.size and lightest <= @loads[node] <= heaviest
  })
    and (group.is_empty() or any node in group { @loads[node] == lightest })
    and (group.is_empty() or any node in group { @loads[node] == heaviest })
}

proof fn last_group_is_in_range(bands: Bands, state: Balancer, rest: [List<Int>], group: [Int]) {
  require bands.fit(state, rest + [group])
  claim state.is_at_rest() and every node in group { state.links.graph.has_node(node) }
  claim bands.marks.size == rest.size + 2
    and bands.slots.size == bands.levels.size == state.loads.size
  claim every node, slot in bands.slots { (slot == rest.size) == group.has(node) }
}

proof fn settling_fits(
  bands: Bands,
  state: Balancer,
  rest: [List<Int>],
  group: [Int],
  lightest: Int,
  heaviest: Int,
) {
  require bands.fit(state, rest + [group]),
    bands.marks.size >= 2,
    bands.slots.size == bands.levels.size
  require state.has_range(group, lightest, heaviest), heaviest - lightest <= 1
  claim bands.after_settling(lightest).fit(state, rest)
  claim bands.after_settling(lightest).work_left() < bands.work_left()
}

proof fn split_fits(
  bands: Bands,
  before: Balancer,
  after: Balancer,
  rest: [List<Int>],
  group: [Int],
  target: Int,
  light: [Int],
  heavy: [Int],
) {
  require bands.fit(before, rest + [group]), bands.marks.size >= 2
  require any node in group { before.need_at(node, :givers, target) > 0 }
  require any node in group { before.need_at(node, :givers, target) < 0 }
  require after.is_at_rest(),
    after.only_evened(before, group, target),
    after.is_split(group, target, light, heavy)
  claim bands.after_split(target, heavy).fit(after, rest + [light, heavy])
  claim bands.after_split(target, heavy).work_left() < bands.work_left()

  last_group_is_in_range(bands, before, rest, group)
  prove bands.marks[rest.size] < target < bands.top()

  next = bands.after_split(target, heavy)
  prove every edge, arc in after.arcs {
    after.links.graph.edges[edge].is_fixed or next.is_no_higher(arc.to, arc.from)
  }
}

proof fn all_have_levels(bands: Bands, state: Balancer) {
  require bands.fit(state, [])
  claim state.is_at_rest() and state.links.graph.fits_levels(state.arcs, bands.levels)
}

// A split that turns any edge lowers the excess, which it can't if the spread was already even.
proof fn even_stays(before: Balancer, after: Balancer, group: [Int], target: Int) {
  require before.is_at_rest(),
    after.is_at_rest(),
    after.only_evened(before, group, target),
    0 <= target <= Int.max_value()
  claim if before.links.graph.is_most_even(before.arcs) { after.arcs == before.arcs }

  excess_of_loads(before.links.graph, after.arcs, after.loads, target)
}

proof fn excess_of_loads(graph: Graph, arcs: [Arc], loads: [Int], mark: Int) {
  require graph.has_loads(arcs, loads)
  claim graph.excess(arcs, mark) == loads.sum(amount => max(amount - mark, 0))
}
