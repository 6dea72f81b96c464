// Why the labels are right. Each move keeps three facts: the lists agree with each other, no exit
// is forgotten, and the routes that the groups stand for are real.
part of zoning

spec fn Zoning.is_sound(self) -> Bool { @is_tidy() and @knows_its_exits() and @has_its_routes() }

spec fn Zoning.place(self, node: Int) -> Int { @places.get(node) else unseen }
spec fn Zoning.label(self, node: Int) -> Int { @labels.get(node) else unlabeled }
spec fn Zoning.is_seen(self, node: Int) -> Bool { @place(node) != unseen }
spec fn Zoning.is_closed(self, node: Int) -> Bool { @label(node) != unlabeled }
spec fn Zoning.is_open(self, node: Int) -> Bool { @is_seen(node) and not @is_closed(node) }
spec fn Zoning.unseen_count(self) -> Int { @places.count(place => place == unseen) }

spec fn Zoning.follows(self, before: Zoning) -> Bool {
  @links == before.links
    and @is_sound()
    and every node in 0..@places.size { @is_seen(node) or not before.is_seen(node) }
}

spec fn Zoning.has_less_to_do_than(self, before: Zoning) -> Bool {
  @unseen_count() < before.unseen_count()
    or (@places == before.places
      and @untried.size + @starts.size < before.untried.size + before.starts.size)
}

spec fn Zoning.has_exit_to_try(self) -> Bool {
  @starts.last() is some(start) and @untried.last() is some(exit) and @place(exit.from) >= start
}

spec fn Zoning.is_tidy(self) -> Bool {
  @places.size == @links.graph.node_count
    and @labels.size == @places.size
    and 0 <= @zone_count <= @places.size - @open.size - @unseen_count()
    and (every place, node in @open { @is_open(node) and @place(node) == place })
    and (every node in 0..@places.size {
      if @is_closed(node) {
        @is_seen(node) and 0 <= @label(node) < @zone_count
      } else if @is_seen(node) {
        @open.get(@place(node)) == node
      }
    })
    and is_rising(@starts)
    and (every start in @starts { 0 <= start < @open.size })
    and (@open.is_empty() or @starts.get(0) == 0)
    and (every exit in @untried { @is_open(exit.from) and @links.graph.has_node(exit.to) })
    and every later in 0..@untried.size {
      every earlier in 0..later {
        @place(@untried[earlier].from) <= @place(@untried[later].from)
      }
    }
}

// Whether the first of two open nodes is in the same group as the second, or an earlier one.
spec fn Zoning.is_no_later(self, first: Int, second: Int) -> Bool {
  every start in @starts { not @place(second) < start <= @place(first) }
}

// An exit that has been tried leads to a zone that was closed no later, or not to an earlier group.
spec fn Zoning.knows_exit(self, from: Int, to: Int) -> Bool {
  if @is_closed(from) { return @is_closed(to) and @label(to) <= @label(from) }
  not @is_seen(from)
    or has_arc(@untried, from, to)
    or @is_closed(to)
    or (@is_open(to) and @is_no_later(from, to))
}

spec fn Zoning.knows_its_exits(self) -> Bool {
  opaque
  every edge: Int, from: Int, to: Int {
    if @links.graph.can_go(edge, from, to) { @knows_exit(from, to) }
  }
}

// Whether the labels or the groups say that there's a route.
spec fn Zoning.shows_route(self, from: Int, to: Int) -> Bool {
  (@is_closed(from) and @label(from) == @label(to))
    or (@is_open(from) and @is_open(to) and @is_no_later(from, to))
}

spec fn Zoning.has_its_routes(self) -> Bool {
  opaque
  (every exit in @untried { @links.graph.can_reach(exit.from, exit.to) })
    and every from: Int, to: Int {
      if @shows_route(from, to) { @links.graph.can_reach(from, to) }
    }
}

proof fn exit_is_known(state: Zoning, edge: Int, from: Int, to: Int) {
  require state.knows_its_exits(), state.links.graph.can_go(edge, from, to)
  claim state.knows_exit(from, to)
}

proof fn route_is_real(state: Zoning, from: Int, to: Int) {
  require state.has_its_routes()
  claim if state.shows_route(from, to) { state.links.graph.can_reach(from, to) }
}

proof fn sound_after_entering(before: Zoning, after: Zoning, node: Int) {
  spec graph = before.links.graph

  require before.is_sound(), before.places.get(node) == unseen
  require every from in before.open { graph.can_reach(from, node) }
  require after.links == before.links,
    after.labels == before.labels,
    after.zone_count == before.zone_count
  require after.places == before.places.with_item_at(node, before.open.size)
  require after.starts == before.starts + [before.open.size], after.open == before.open + [node]

  spec exits = before.links.exits_at(node).map(link => Arc { from: node, to: link.neighbor })

  require after.untried == before.untried + exits

  claim after.is_sound()

  prove after.is_tidy()
  prove every edge: Int, from: Int, to: Int {
    if graph.can_go(edge, from, to) { after.knows_exit(from, to) }
  } by {
    exit_is_known(before, edge, from, to)
    if from == node {
      prove has_link(before.links.exits_at(node), edge, to)
      prove has_arc(exits, from, to)
    }

    prove if has_arc(exits, from, to) or has_arc(before.untried, from, to) {
      has_arc(after.untried, from, to)
    }
  }

  prove every link in before.links.exits_at(node) { graph.can_reach(node, link.neighbor) } by {
    reaches_neighbor(graph, link.edge, node, link.neighbor)
  }

  reaches_itself(graph, node)
  prove every from: Int, to: Int {
    if after.shows_route(from, to) { graph.can_reach(from, to) }
  } by {
    route_is_real(before, from, to)
  }
}

// Every open node can reach the last group, and so go through its exit.
proof fn all_reach_the_exit(state: Zoning, exit: Arc) {
  require state.is_sound(), state.has_exit_to_try(), state.untried.last() == exit
  claim every from in state.open { state.links.graph.can_reach(from, exit.to) } by {
    route_is_real(state, from, exit.from)
    reaches_via(state.links.graph, from, exit.from, exit.to)
  }
}

// Whether `kept` is what's left after dropping starts from the end until one isn't above the place.
spec fn is_cut_at(starts: [Int], kept: [Int], place: Int) -> Bool {
  kept.size <= starts.size
    and kept == starts[..kept.size]
    and (kept.is_empty() or kept[kept.size - 1] <= place)
    and every at in kept.size..starts.size { starts[at] > place }
}

proof fn sound_after_exit(before: Zoning, after: Zoning, exit: Arc) {
  spec graph = before.links.graph

  require before.is_sound(),
    before.has_exit_to_try(),
    before.untried.last() == exit,
    before.is_seen(exit.to)
  require after.links == before.links,
    after.labels == before.labels,
    after.zone_count == before.zone_count
  require after.places == before.places, after.open == before.open
  require after.untried == before.untried[..before.untried.size - 1]
  require if before.is_closed(exit.to) {
    after.starts == before.starts
  } else {
    is_cut_at(before.starts, after.starts, before.place(exit.to))
  }

  claim after.is_sound()

  prove after.is_tidy()
  prove every edge: Int, from: Int, to: Int {
    if graph.can_go(edge, from, to) { after.knows_exit(from, to) }
  }

  all_reach_the_exit(before, exit)
  prove every from: Int, to: Int {
    if after.shows_route(from, to) { graph.can_reach(from, to) }
  } by {
    // A route that's new goes through the exit.
    route_is_real(before, from, to)
    route_is_real(before, exit.to, to)
    reaches_via(graph, from, exit.to, to)
  }
}

proof fn sound_after_closing(before: Zoning, after: Zoning, start: Int) {
  spec graph = before.links.graph

  require before.is_sound(), not before.has_exit_to_try(), before.starts.last() == start
  require after.links == before.links,
    after.places == before.places,
    after.untried == before.untried
  require after.zone_count == before.zone_count + 1, after.labels.size == before.labels.size
  require after.starts == before.starts[..before.starts.size - 1],
    after.open == before.open[..start]
  require every node, label in after.labels {
    label
      == if before.is_open(node) and before.place(node) >= start {
        before.zone_count
      } else {
        before.labels[node]
      }
  }

  claim after.is_sound()

  prove every exit in before.untried { before.place(exit.from) < start }
  prove after.is_tidy()
  prove every edge: Int, from: Int, to: Int {
    if graph.can_go(edge, from, to) { after.knows_exit(from, to) }
  }

  prove every from: Int, to: Int {
    if after.shows_route(from, to) { graph.can_reach(from, to) }
  } by {
    route_is_real(before, from, to)
  }
}

proof fn all_labels_are_right(state: Zoning) {
  spec graph = state.links.graph

  require state.is_sound(),
    state.open.is_empty(),
    every node in 0..graph.node_count { state.is_seen(node) }

  claim graph.is_zoned_by(state.labels)

  prove every index, edge in graph.edges {
    state.knows_exit(edge.from, edge.to) and (edge.is_fixed or state.knows_exit(edge.to, edge.from))
  } by {
    exit_is_known(state, index, edge.from, edge.to)
  }

  // Nodes with the same label were closed as one group, so they can reach each other.
  prove every from in 0..graph.node_count {
    every to in 0..graph.node_count {
      state.labels[from] != state.labels[to] or graph.can_reach(from, to)
    }
  }
}
