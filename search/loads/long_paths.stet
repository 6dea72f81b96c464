// Moves load along paths of any length, which a depth-first search finds. It tries each link once,
// so it takes no longer than a round does.
part of path_reversal

fn Balancer.trade_by_long_paths(edit self, group: [Int], side: Side, target: Size) {
  proved require @is_sound(), @is_group(group)
  claim @is_sound() and @follows(old self, target)
  claim every distance in @distances { distance < 0 }
  claim never panics
  claim terminates

  for node in group {
    invariant self == Balancer { ..old self, links_tried: @links_tried } and @has_room_for_all()

    @links_tried[node] = 0
  }

  for node in group {
    invariant @is_sound() and @follows(old self, target)

    while side.need(@loads[node], target) < 0 {
      decreases @excess(target)

      if not @trade_by_long_path(node, side, target) { break }
    }
  }

  @mark(group, unreached)
}

// Returns false if the links that haven't been tried don't lead from the partner to a root.
fn Balancer.trade_by_long_path(edit self, partner: Int, side: Side, target: Size) -> Bool {
  proved require @is_sound(), @is_in_group(partner), @need_at(partner, side, target) < 0
  claim @is_sound() and @follows(old self, target)
  claim if result { @excess(target) < (old self).excess(target) }
  claim never panics
  claim terminates

  root = @find_long_path(partner, side, target) else return false
  stops = @path.map(link => link.neighbor)
  @trade_along_path(side, partner, root, proof_only(target))

  // A later path may cross this one.
  @mark(stops, unreached)
  @distances[root] = unreached
  true
}

// Sets `path` to one from the partner to a root, and returns that root. The true distances aren't
// known, so they count down along the path from more than any could be. A dead end keeps its own,
// and so isn't entered again.
fn Balancer.find_long_path(edit self, partner: Int, side: Side, target: Size) -> Int? {
  proved require @is_sound(), @is_in_group(partner)
  claim @only_searched(old self)
  claim if result is some(root) {
    @is_path(side, partner, root) and @need_at(root, side, target) > 0
  } else {
    @path.is_empty()
  }

  claim never panics
  claim terminates

  var node = partner
  @distances[node] = @distances.size
  while side.need(@loads[node], target) <= 0 {
    invariant @only_searched(old self) and @is_path(side, partner, node)
    invariant @unreached_count() <= @distances[node]
    decreases (@unreached_count(), @path.size)

    if @link_to_unreached(node, side) is some(link) {
      @distances[link.neighbor] = @distances[node] - 1
      @path.push(Link { neighbor: node, edge: link.edge })
      node = link.neighbor
    } else {
      back = try @path.pop()
      node = back.neighbor
    }
  }

  node
}

// Finds an edge that can be turned and hasn't been tried, to a neighbor that has no distance.
fn Balancer.link_to_unreached(edit self, node: Int, side: Side) -> Link? {
  proved require @has_room_for_all(), @is_in_group(node)
  claim self == Balancer { ..old self, links_tried: @links_tried } and @has_room_for_all()
  claim if result is some(link) {
    @links.graph.is_free_between(link.edge, node, link.neighbor)
      and @distances[link.neighbor] == unreached
      and side.would_move(@arcs[link.edge], link.neighbor)
  }

  claim never panics
  claim terminates

  loop {
    decreases @links.free_at(node).size - @links_tried[node]

    link = try @links.free(node).get(@links_tried[node])
    @links_tried[node] += 1
    is_new = @distances[link.neighbor] == unreached
    if is_new and side.can_turn(@arcs[link.edge], link.neighbor) { return link }
  }
}
