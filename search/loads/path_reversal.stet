// Evens out the loads by reversing whole paths.
//
// A node can pass a free edge that it holds to the edge's other end. Doing that all along a path
// moves one unit of load from its first node to its last, and leaves those between as they were.
//
// We pick a target halfway between a group's lightest and heaviest loads, and move all that we can
// from nodes above it to nodes below it. The group then falls into a heavy part, which has nowhere
// to pass its load, and a light part. No edge between those needs to turn again, so each part is
// evened out by itself, with half the range of loads.

part long_paths, proofs/trades, proofs/rounds, proofs/bands

import ../../orient { Arc, Graph, Spread, load }
import ../links { Link, Links, has_link }

// A distance is a number of edges, or one of these.
const not_in_group = -2
const unreached = -1

// Shortest paths can get in each other's way, so that each round moves almost nothing. A split that
// lasts into these rounds therefore takes long paths too. Most are over sooner. A long path can
// open new short ones, so the later rounds do without, which keeps Dinic's bound on their number.
const first_long_path_round = 8
const last_long_path_round = 64

// A round searches from the nodes that are above the target, or from those that are below it. The
// two are mirror images, and the nodes that it starts from are its *roots*.
type Side = givers | takers

// The change that a root's load needs, one unit at a time.
fn Side.step(self) -> Int {
  if self is :givers { -1 } else { 1 }
}

// How many units a node has to pass on (or take) to meet the target. It's positive for a root, and
// negative for a node that a root can trade with.
fn Side.need(self, amount: Int, target: Int) -> Int { @step() * (target - amount) }

// Whether turning the arc would move load the right way, if `near` is its end that's nearer a root.
fn Side.can_turn(self, arc: Arc, near: Int) -> Bool { (arc.to == near) == (self is :givers) }

type Balancer {
  links: read Links,
  arcs: List<Arc>,
  loads: List<Int>,
  // How far each node is from the nearest root.
  distances: List<Int>,
  // How many of each node's free links have been found useless in this round.
  links_tried: List<Int>,
  // Scratch space for `trade`.
  path: List<Link> = [],
}

// The levels are the evidence that the spread can't be improved. Each node's load is its level or
// one more, and no free edge is held by the end with the higher level.
pub data Balanced { spread: Spread, levels: ProofOnly<List<Int>> }

pub fn search(links: Links) -> Balanced {
  spec graph = links.graph
  claim graph.fits_levels(result.spread.arcs, result.levels)
  claim graph.has_loads(result.spread.arcs, result.spread.loads)
  claim if graph.is_most_even(graph.written()) { result.spread.arcs == graph.written() }
  claim never panics
  claim terminates

  var balancer = Balancer.new(links)
  var groups: List<List<Int>> = [List.filled_by(links.graph.node_count, node => node)]
  spec var bands = Bands.first(graph)
  while groups.pop() is some(group) {
    invariant balancer.links == links and bands.fit(balancer, groups)
    decreases bands.work_left()

    proof last_group_is_in_range(bands, balancer, groups, group)
    (lightest, heaviest) = balancer.load_range(group)
    if heaviest - lightest <= 1 {
      proof settling_fits(bands, balancer, groups, group, lightest, heaviest)
      spec bands = bands.after_settling(lightest)
      continue
    }

    spec before = balancer
    target = (lightest + heaviest) / 2
    (light, heavy) = balancer.split(group, target)
    proof even_stays(before, balancer, group, target)
    proof split_fits(bands, before, balancer, groups, group, target, light, heavy)
    spec bands = bands.after_split(target, heavy)
    groups.push(light)
    groups.push(heavy)
  }

  proof all_have_levels(bands, balancer)
  Balancer { arcs, loads, .. } = take balancer
  Balanced { spread: Spread { arcs, loads }, levels: proof_only(bands.levels) }
}

// Starts with each edge as it was written.
fn Balancer.new(links: Links) -> Balancer {
  claim result.links == links and result.arcs == links.graph.written() and result.is_at_rest()
  claim never panics

  node_count = links.graph.node_count
  arcs = links.graph.as_written()
  var loads = List.filled(node_count, 0)
  for done, arc in arcs {
    invariant links.graph.has_loads(arcs[..done], loads)

    loads[arc.to] += 1
  }

  Balancer {
    links,
    arcs,
    loads,
    distances: List.filled(node_count, not_in_group),
    links_tried: List.filled(node_count, 0),
  }
}

// Returns the group's least and greatest loads, which are both 0 if it's empty.
fn Balancer.load_range(self, group: [Int]) -> (Int, Int) {
  proved require every node in group { 0 <= node < @loads.size }
  claim @has_range(group, result.0, result.1) and (not group.is_empty() or result == (0, 0))
  claim never panics

  first = group.first() else return (0, 0)
  var lightest = @loads[first], heaviest = lightest
  for node in group {
    lightest = min(lightest, @loads[node])
    heaviest = max(heaviest, @loads[node])
  }

  (lightest, heaviest)
}

// Returns the group's light part, with loads of at most `target`, and its heavy part, with loads of
// at least `target`. The light part holds every free edge between them.
fn Balancer.split(edit self, group: [Int], target: Size) -> (List<Int>, List<Int>) {
  proved require @is_at_rest(), every node in group { @links.graph.has_node(node) }
  claim @is_at_rest() and @only_evened(old self, group, target)
  claim @is_split(group, target, result.0, result.1)
  claim never panics
  claim terminates

  @mark(group, unreached)
  spec start = self

  // As in Dinic's algorithm, each round uses up the shortest paths, so the next one's are longer.
  // The sides take turns, since one root can be the nearest to everything, and a round from that
  // side then moves almost nothing.
  var side = Side.givers, reached = List<Int>(), round = 1
  loop {
    invariant @is_sound() and @follows(start, target) and @is_group(group)
    invariant every distance in @distances { distance < 0 }
    decreases @excess(target)

    @measure_distances(group, side, target, edit reached)
    if reached.all(node => side.need(@loads[node], target) >= 0) { break }
    @trade_with_all(reached, side, target)
    @mark(reached, unreached)
    side = if side is :givers { :takers } else { :givers }
    if round <= last_long_path_round {
      if round >= first_long_path_round { @trade_by_long_paths(group, side, target) }
      round += 1
    }
  }

  proof explored_is_closed(self, side, reached)
  unreachable = group.filter(node => @distances[node] == unreached)
  reachable = group.filter(node => @distances[node] != unreached)
  @mark(group, not_in_group)
  if side is :givers { (unreachable, reachable) } else { (reachable, unreachable) }
}

// Gives each of these nodes that distance.
fn Balancer.mark(edit self, nodes: [Int], distance: Int) {
  proved require every node in nodes { 0 <= node < @distances.size }
  claim self == Balancer { ..old self, distances: @distances }
    and @distances.size == old @distances.size
  claim every node, was in old @distances {
    @distances[node] == if nodes.has(node) { distance } else { was }
  }

  claim never panics

  for node in nodes { @distances[node] = distance }
}

// Sets `reached` to the roots, and then each node of the group that a path joins to one, nearest
// first.
fn Balancer.measure_distances(
  edit self,
  group: [Int],
  side: Side,
  target: Size,
  edit reached: List<Int>,
) {
  proved require @has_room_for_all(),
    @is_group(group),
    every distance in @distances { distance < 0 }
  claim @only_measured(old self) and @is_measured(side, target, reached, reached.size)
  claim @leads_to_roots(side, target)
  claim never panics
  claim terminates

  reached.clear()
  for node in group {
    invariant @only_measured(old self) and @has_reached_just(reached)
    invariant every other, distance in @distances {
      distance < 0 or (distance == 0 and @need_at(other, side, target) > 0)
    }

    if side.need(@loads[node], target) > 0 {
      @distances[node] = 0
      reached.push(node)
    }
  }

  var next = 0
  while next < reached.size {
    // `reached` is also the queue, and those before `next` have been explored.
    invariant @only_measured(old self) and @is_measured(side, target, reached, next)
    decreases @unreached_count() + reached.size - next

    @explore(side, proof_only(target), edit reached, next)
    next += 1
  }
}

// Adds the neighbors that are one step further than the node at that position of `reached`.
fn Balancer.explore(
  edit self,
  side: Side,
  target: ProofOnly<Int>,
  edit reached: List<Int>,
  next: Int,
) {
  proved require @has_room_for_all(), @is_measured(side, target, reached, next), next < reached.size
  claim @only_measured(old self) and @is_measured(side, target, reached, next + 1)
  claim @unreached_count() + reached.size == (old self).unreached_count() + old reached.size
  claim never panics

  node = reached[next]
  @links_tried[node] = 0
  for at, link in @links.free(node) {
    invariant (old reached).is_prefix_of(reached) and @has_reached_just(reached)
    invariant every other, was in old @distances {
      @distances[other] == was or (was == unreached and 0 < @distances[other] <= next + 1)
    }

    invariant every earlier in @links.free_at(node)[..at] {
      not @leads_further(side, node, earlier)
    }

    if @distances[link.neighbor] == unreached and side.can_turn(@arcs[link.edge], node) {
      prove has_link(@links.free_at(link.neighbor), link.edge, node)

      @distances[link.neighbor] = @distances[node] + 1
      reached.push(link.neighbor)
    }
  }
}

// Makes every trade that's left in this round. There's always one, if any node could be a partner.
fn Balancer.trade_with_all(edit self, reached: [Int], side: Side, target: Size) {
  proved require @is_sound(),
    @leads_to_roots(side, target),
    every node in reached { @is_reached(node) }
  proved require any node in reached { @need_at(node, side, target) < 0 }
  claim @is_sound() and @follows(old self, target) and @only_lost_distances(old self)
  claim @excess(target) < (old self).excess(target)
  claim never panics
  claim terminates

  for at, node in reached {
    invariant @is_sound() and @follows(old self, target) and @only_lost_distances(old self)
    invariant @excess(target) < (old self).excess(target)
      or (self == old self
        and every earlier in reached[..at] { @need_at(earlier, side, target) >= 0 })

    while side.need(@loads[node], target) < 0 {
      invariant @is_sound() and @follows(old self, target) and @only_lost_distances(old self)
      invariant @excess(target) < (old self).excess(target)
        or (self == old self
          and every earlier in reached[..at] { @need_at(earlier, side, target) >= 0 })
      decreases @excess(target)

      if not @trade(node, side, target) { break }
    }
  }
}

// Reverses a shortest path between `partner` and a root, which brings both one unit nearer to the
// target. Returns false if this round has no such path left.
fn Balancer.trade(edit self, partner: Int, side: Side, target: Size) -> Bool {
  proved require @is_sound(), @is_in_group(partner), @need_at(partner, side, target) < 0
  claim @is_sound() and @follows(old self, target) and @only_lost_distances(old self)
  claim if result { @excess(target) < (old self).excess(target) }
  claim if (old self).leads_to_roots(side, target) and (old @distances)[partner] >= 0 { result }
  claim never panics
  claim terminates

  root = @find_root(partner, side, target) else return false
  @trade_along_path(side, partner, root, proof_only(target))
  true
}

fn Balancer.trade_along_path(
  edit self,
  side: Side,
  partner: Int,
  root: Int,
  target: ProofOnly<Int>,
) {
  proved require @has_room_for_all(),
    @links.graph.has_loads(@arcs, @loads),
    @is_path(side, partner, root)
  proved require @need_at(partner, side, target) < 0 < @need_at(root, side, target)
  claim @is_sound() and @follows(old self, target) and @distances == old @distances
  claim @excess(target) < (old self).excess(target)
  claim never panics
  claim terminates

  @reverse_path(side, partner, root)
  @loads[root] += side.step()
  @loads[partner] -= side.step()
}

// Sets `path` to a shortest one from the partner to a root, and returns that root.
fn Balancer.find_root(edit self, partner: Int, side: Side, target: Size) -> Int? {
  proved require @is_sound(), @is_in_group(partner)
  spec must_find = (old self).leads_to_roots(side, target) and (old @distances)[partner] >= 0
  claim @links == old @links and @arcs == old @arcs and @loads == old @loads
  claim @has_room_for_all() and @only_lost_distances(old self)
  claim if result is some(root) {
    @is_path(side, partner, root) and @need_at(root, side, target) > 0
  } else {
    @path.is_empty() and not must_find
  }

  claim never panics
  claim terminates

  var node = partner
  while side.need(@loads[node], target) <= 0 {
    invariant @has_room_for_all() and @only_lost_distances(old self)
    invariant @is_path(side, partner, node)
    invariant if must_find { @leads_to_roots(side, target) and @distances[node] >= 0 }
    decreases (@distances.count(distance => distance >= 0), @distances[node] + 1)

    if @link_toward_root(node, side) is some(link) {
      @path.push(Link { neighbor: node, edge: link.edge })
      node = link.neighbor
    } else {
      // This is a dead end for the rest of the round.
      @distances[node] = unreached
      back = try @path.pop()
      node = back.neighbor
    }
  }

  node
}

// Turns each edge of `path`, and leaves the two loads that change for the caller to count.
fn Balancer.reverse_path(edit self, side: Side, partner: Int, root: Int) {
  proved require @has_room_for_all(), @is_path(side, partner, root)
  claim self == Balancer { ..old self, arcs: @arcs, path: [] }
    and @links.graph.is_orientation(@arcs)
  claim every node in 0..@loads.size {
    load(@arcs, node) == load(old @arcs, node) + side.change_at(node, root, partner)
  }

  claim every edge, arc in old @arcs {
    @arcs[edge] == arc or (@is_in_group(arc.from) and @is_in_group(arc.to))
  }

  claim never panics
  claim terminates

  spec var end = root
  while @path.pop() is some(link) {
    invariant self == Balancer { ..old self, arcs: @arcs, path: @path }
      and @links.graph.is_orientation(@arcs)
    invariant @is_path(side, partner, end)
    invariant every node in 0..@loads.size {
      load(@arcs, node) == load(old @arcs, node) + side.change_at(node, root, end)
    }

    arc = @arcs[link.edge]
    @arcs[link.edge] = Arc { from: arc.to, to: arc.from }
    spec end = link.neighbor
  }
}

// Finds an edge that can be turned, to a neighbor that's one step nearer to a root.
fn Balancer.link_toward_root(edit self, node: Int, side: Side) -> Link? {
  proved require @has_room_for_all(), @is_in_group(node)
  claim self == Balancer { ..old self, links_tried: @links_tried } and @has_room_for_all()
  claim if result is some(link) { @can_step(side, link.edge, node, link.neighbor) }
  claim every other in 0..@loads.size {
    if (old self).has_step_left(side, other) {
      @has_step_left(side, other) and (other != node or result is not none)
    }
  }

  claim never panics
  claim terminates

  distance = @distances[node]
  if distance <= 0 { return none }
  loop {
    invariant self == Balancer {
      ..old self,
      links_tried: (old @links_tried).with_item_at(node, @links_tried[node]),
    } and @links_tried[node] >= 0

    invariant if (old self).has_step_left(side, node) { @has_step_left(side, node) }
    decreases @links.free_at(node).size - @links_tried[node]

    link = try @links.free(node).get(@links_tried[node])
    is_nearer = @distances[link.neighbor] == distance - 1
    if is_nearer and side.can_turn(@arcs[link.edge], link.neighbor) { return link }
    @links_tried[node] += 1
  }
}
