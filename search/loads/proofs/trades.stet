// A trade moves one unit of load toward the target at each end of its path, and nothing between.
part of path_reversal

// What's true between any two trades.
spec fn Balancer.is_sound(self) -> Bool {
  @has_room_for_all() and @path.is_empty() and @links.graph.has_loads(@arcs, @loads)
}

spec fn Balancer.has_room_for_all(self) -> Bool {
  graph = @links.graph
  graph.is_orientation(@arcs)
    and @loads.size == graph.node_count
    and @distances.size == graph.node_count
    and @links_tried.size == graph.node_count
    and (every amount in @loads { 0 <= amount <= graph.edges.size })
    and (every distance in @distances { distance >= not_in_group })
    and every tried in @links_tried { tried >= 0 }
}

spec fn Balancer.is_in_group(self, node: Int) -> Bool {
  0 <= node < @distances.size and @distances[node] != not_in_group
}

// What `Side.need` returns.
spec fn Balancer.need_at(self, node: Int, side: Side, target: Int) -> Int {
  amount = @loads.get(node) else target
  if side is :givers { amount - target } else { target - amount }
}

// What `Side.can_turn` returns.
spec fn Side.would_move(self, arc: Arc, near: Int) -> Bool {
  if self is :givers { arc.to == near } else { arc.to != near }
}

// How a node's load changes when a path between a root and `end` is reversed.
spec fn Side.change_at(self, node: Int, root: Int, end: Int) -> Int {
  (giver, taker) = if self is :givers { (root, end) } else { (end, root) }
  Int(node == taker) - Int(node == giver)
}

// The load above the target. Each trade lowers it, so they have to end.
spec fn Balancer.excess(self, target: Int) -> Int {
  claim result >= 0

  @loads.sum(amount => max(amount - target, 0))
}

// Whether all that has happened since then is that the group's loads have moved toward the target.
spec fn Balancer.follows(self, before: Balancer, target: Int) -> Bool {
  @links == before.links
    and @loads.size == before.loads.size
    and @arcs.size == before.arcs.size
    and (every node, was in before.loads {
      @is_in_group(node) == before.is_in_group(node)
        and min(was, target) <= @loads[node] <= max(was, target)
        and (@is_in_group(node) or @loads[node] == was)
    })
    and (every edge, arc in before.arcs {
      @arcs[edge] == arc or (before.is_in_group(arc.from) and before.is_in_group(arc.to))
    })
    and (@excess(target) < before.excess(target)
      or (@arcs == before.arcs and @loads == before.loads))
}

// Whether each distance is as it was, or has been given up as a dead end.
spec fn Balancer.only_lost_distances(self, before: Balancer) -> Bool {
  @distances.size == before.distances.size and every node, was in before.distances {
    @distances[node] == was or (was != not_in_group and @distances[node] == unreached)
  }
}

// Whether the arcs, the loads and the group are as they were.
spec fn Balancer.only_searched(self, before: Balancer) -> Bool {
  @links == before.links
    and @arcs == before.arcs
    and @loads == before.loads
    and @has_room_for_all()
    and every node in 0..@distances.size { @is_in_group(node) == before.is_in_group(node) }
}

// Whether the edge can be turned, and leads from `far` to a node that's one step nearer to a root.
spec fn Balancer.can_step(self, side: Side, edge: Int, far: Int, near: Int) -> Bool {
  0 <= edge < @arcs.size
    and @links.graph.is_free_between(edge, far, near)
    and @is_in_group(far)
    and @is_in_group(near)
    and 0 <= @distances[near] == @distances[far] - 1
    and side.would_move(@arcs[edge], near)
}

spec fn Balancer.has_step_left(self, side: Side, node: Int) -> Bool {
  @links.graph.has_node(node)
    and node < @links_tried.size
    and any at, link in @links.free_at(node) {
      at >= @links_tried[node] and @can_step(side, link.edge, node, link.neighbor)
    }
}

// Whether there's no dead end, as is so until a round's first trade.
spec fn Balancer.leads_to_roots(self, side: Side, target: Int) -> Bool {
  every node, distance in @distances {
    (distance != 0 or @need_at(node, side, target) > 0)
      and (distance <= 0 or @has_step_left(side, node))
  }
}

spec fn Balancer.stop(self, at: Int, end: Int) -> Int {
  if 0 <= at < @path.size { @path[at].neighbor } else { end }
}

// Whether `path` goes from the partner to `end`, with each step nearer to a root.
spec fn Balancer.is_path(self, side: Side, partner: Int, end: Int) -> Bool {
  @stop(0, end) == partner
    and @is_in_group(partner)
    and @is_in_group(end)
    and @distances[end] == @distances[partner] - @path.size
    and every at, link in @path {
      @can_step(side, link.edge, link.neighbor, @stop(at + 1, end))
        and @distances[link.neighbor] == @distances[partner] - at
    }
}
