// A round measures the distance to each node that a root can trade with, so its first trade works.
part of path_reversal

// Whether these are the group's nodes.
spec fn Balancer.is_group(self, group: [Int]) -> Bool {
  (every node in group { @is_in_group(node) })
    and every node in 0..@distances.size { not @is_in_group(node) or group.has(node) }
}

spec fn Balancer.is_reached(self, node: Int) -> Bool {
  0 <= node < @distances.size and @distances[node] >= 0
}

spec fn Balancer.has_reached_just(self, reached: [Int]) -> Bool {
  (every node in reached { @is_reached(node) })
    and every node in 0..@distances.size { not @is_reached(node) or reached.has(node) }
}

spec fn Balancer.has_reached_all_roots(self, side: Side, target: Int) -> Bool {
  every node, distance in @distances { distance != unreached or @need_at(node, side, target) <= 0 }
}

// Whether the link would take a search from `node` to a node of the group that it hasn't reached.
spec fn Balancer.leads_further(self, side: Side, node: Int, link: Link) -> Bool {
  @distances.get(link.neighbor) == unreached
    and @arcs.get(link.edge) is some(arc)
    and side.would_move(arc, node)
}

spec fn Balancer.is_explored(self, side: Side, node: Int) -> Bool {
  @links.graph.has_node(node)
    and every link in @links.free_at(node) { not @leads_further(side, node, link) }
}

// Whether all that has changed since then is the notes that a round keeps on the group's nodes.
spec fn Balancer.only_measured(self, before: Balancer) -> Bool {
  self == Balancer { ..before, distances: @distances, links_tried: @links_tried }
    and @has_room_for_all()
    and every node in 0..@distances.size { @is_in_group(node) == before.is_in_group(node) }
}

// Whether each node at distance 0 is a root, and each that's further has a step toward one.
spec fn Balancer.has_steps_to_roots(self, side: Side, target: Int) -> Bool {
  every node, distance in @distances {
    (distance != 0 or @need_at(node, side, target) > 0)
      and (distance <= 0
        or (@links.graph.has_node(node)
          and any link in @links.free_at(node) { @can_step(side, link.edge, node, link.neighbor) }))
  }
}

// Whether `reached` has the roots, and the search has gone on from each of its first `done` nodes.
spec fn Balancer.is_measured(self, side: Side, target: Int, reached: [Int], done: Int) -> Bool {
  0 <= done <= reached.size
    and @has_reached_just(reached)
    and @has_reached_all_roots(side, target)
    and @has_steps_to_roots(side, target)
    and (every distance in @distances { distance <= done })
    and every node in reached[..done] { @is_explored(side, node) and @links_tried.get(node) == 0 }
}

spec fn Balancer.unreached_count(self) -> Int {
  @distances.count(distance => distance == unreached)
}

// Whether the two parts have each node of the group once, on its side of the target, and the light
// part holds every free edge between them.
spec fn Balancer.is_split(self, group: [Int], target: Int, light: [Int], heavy: [Int]) -> Bool {
  (every node in light {
    group.has(node) and not heavy.has(node) and @need_at(node, :givers, target) <= 0
  })
    and (every node in heavy { group.has(node) and @need_at(node, :givers, target) >= 0 })
    and (every node in group { light.has(node) or heavy.has(node) })
    and every edge, arc in @arcs {
      not (@links.graph.is_free_between(edge, arc.from, arc.to)
        and light.has(arc.from)
        and heavy.has(arc.to))
    }
}

// What's true between any two splits.
spec fn Balancer.is_at_rest(self) -> Bool {
  @is_sound() and every distance in @distances { distance == not_in_group }
}

// What `follows` says, for a group that's no longer marked.
spec fn Balancer.only_evened(self, before: Balancer, group: [Int], target: Int) -> Bool {
  @links == before.links
    and @loads.size == before.loads.size
    and @arcs.size == before.arcs.size
    and (every node, was in before.loads {
      min(was, target) <= @loads[node] <= max(was, target)
        and (group.has(node) or @loads[node] == was)
    })
    and (every edge, arc in before.arcs {
      @arcs[edge] == arc or (group.has(arc.from) and group.has(arc.to))
    })
    and (@excess(target) < before.excess(target) or @arcs == before.arcs)
}

proof fn explored_is_closed(state: Balancer, side: Side, reached: [Int]) {
  require state.has_room_for_all(),
    state.has_reached_just(reached),
    every node in reached { state.is_explored(side, node) }
  claim every edge, arc in state.arcs {
    if state.links.graph.is_free_between(edge, arc.from, arc.to) {
      if side is :givers {
        not (state.is_reached(arc.to) and state.distances[arc.from] == unreached)
      } else {
        not (state.is_reached(arc.from) and state.distances[arc.to] == unreached)
      }
    }
  }
}
