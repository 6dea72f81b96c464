// Evens out the loads by reversing whole paths.
//
// A node can pass a free edge that it holds to the edge's other end. Doing that all along a path
// moves one unit of load from its first node to its last, and leaves those between as they were.
//
// We pick a target halfway between a group's lightest and heaviest loads, and move all that we can
// from nodes above it to nodes below it. The group then falls into a heavy part, which has nowhere
// to pass its load, and a light part. No edge between those needs to turn again, so each part is
// evened out by itself, with half the range of loads.

import ../orient { Arc }
import ./links { Link, Links }

// A distance is a number of edges, or one of these.
const not_in_group = -2
const unreached = -1

// A round searches from the nodes that are above the target, or from those that are below it. The
// two are mirror images, and the nodes that it starts from are its *roots*.
type Side = givers | takers

// The change that a root's load needs, one unit at a time.
fn Side.step(self) -> Int {
  if self is :givers { -1 } else { 1 }
}

// How many units a node has to pass on (or take) to meet the target. It's positive for a root, and
// negative for a node that a root can trade with.
fn Side.need(self, load: Int, target: Int) -> Int { @step() * (target - load) }

// Whether turning the arc would move load the right way, if `near` is its end that's nearer a root.
fn Side.can_turn(self, arc: Arc, near: Int) -> Bool { (arc.to == near) == (self is :givers) }

type Balancer {
  links: read Links,
  arcs: List<Arc>,
  loads: List<Int>,
  // How far each node is from the nearest root.
  distances: List<Int>,
  // How many of each node's free links have been found useless in this round.
  links_tried: List<Int>,
  // Scratch space for `trade`.
  path: List<Link> = [],
}

// Each node's load is its level or one more, and no free edge is held by the end with the higher
// level. That's the evidence that the spread can't be improved.
pub data Balanced { arcs: List<Arc>, levels: List<Int> }

pub fn search(links: Links, take arcs: List<Arc>, take loads: List<Int>) -> Balanced {
  node_count = loads.size
  var balancer = Balancer {
    links,
    arcs,
    loads,
    distances: List.filled(node_count, not_in_group),
    links_tried: List.filled(node_count, 0),
  }

  var levels = List.filled(node_count, 0)
  var groups: List<List<Int>> = [List.filled_by(node_count, node => node)]
  while groups.pop() is some(group) {
    if group.is_empty() { continue }
    (lightest, heaviest) = balancer.load_range(group)
    if heaviest - lightest <= 1 {
      for node in group { levels[node] = lightest }
    } else {
      (light, heavy) = balancer.split(group, (lightest + heaviest) / 2)
      groups.push(light)
      groups.push(heavy)
    }
  }

  Balanced { arcs: take balancer.arcs, levels }
}

fn Balancer.load_range(self, group: [Int]) -> (Int, Int) {
  var lightest = @loads[group[0]], heaviest = lightest
  for node in group {
    lightest = min(lightest, @loads[node])
    heaviest = max(heaviest, @loads[node])
  }

  (lightest, heaviest)
}

// Returns the group's light part, with loads of at most `target`, and its heavy part, with loads of
// at least `target`. The light part holds every free edge between them.
fn Balancer.split(edit self, group: [Int], target: Int) -> (List<Int>, List<Int>) {
  for node in group { @distances[node] = unreached }

  // As in Dinic's algorithm, each round uses up the shortest paths, so the next one's are longer.
  // The sides take turns, since one root can be the nearest to everything, and a round from that
  // side then moves almost nothing.
  var side = Side.givers, reached = List<Int>()
  loop {
    @measure_distances(group, side, target, edit reached)
    if reached.all(node => side.need(@loads[node], target) >= 0) { break }
    for node in reached {
      while side.need(@loads[node], target) < 0 and @trade(node, side, target) {}
    }

    for node in reached { @distances[node] = unreached }
    side = if side is :givers { :takers } else { :givers }
  }

  unreachable = group.filter(node => @distances[node] == unreached)
  reachable = group.filter(node => @distances[node] != unreached)
  for node in group { @distances[node] = not_in_group }
  if side is :givers { (unreachable, reachable) } else { (reachable, unreachable) }
}

// Sets `reached` to the roots, and then each node of the group that a path joins to one, nearest
// first.
fn Balancer.measure_distances(
  edit self,
  group: [Int],
  side: Side,
  target: Int,
  edit reached: List<Int>,
) {
  reached.clear()
  for node in group {
    if side.need(@loads[node], target) > 0 {
      @distances[node] = 0
      reached.push(node)
    }
  }

  var next = 0
  while reached.get(next) is some(node) {
    next += 1
    @links_tried[node] = 0
    for link in @links.free(node) {
      if @distances[link.neighbor] == unreached and side.can_turn(@arcs[link.edge], node) {
        @distances[link.neighbor] = @distances[node] + 1
        reached.push(link.neighbor)
      }
    }
  }
}

// Reverses a shortest path between `partner` and a root, which brings both one unit nearer to the
// target. Returns false if this round has no such path left.
fn Balancer.trade(edit self, partner: Int, side: Side, target: Int) -> Bool {
  var node = partner
  while side.need(@loads[node], target) <= 0 {
    if @link_toward_root(node, side) is some(link) {
      @path.push(Link { neighbor: node, edge: link.edge })
      node = link.neighbor
    } else {
      // This is a dead end for the rest of the round.
      @distances[node] = unreached
      back = @path.pop() else return false
      node = back.neighbor
    }
  }

  while @path.pop() is some(link) {
    arc = @arcs[link.edge]
    @arcs[link.edge] = Arc { from: arc.to, to: arc.from }
  }

  @loads[node] += side.step()
  @loads[partner] -= side.step()
  true
}

// Finds an edge that can be turned, to a neighbor that's one step nearer to a root.
fn Balancer.link_toward_root(edit self, node: Int, side: Side) -> Link? {
  distance = @distances[node]
  if distance <= 0 { return none }
  loop {
    link = try @links.free(node).get(@links_tried[node])
    is_nearer = @distances[link.neighbor] == distance - 1
    if is_nearer and side.can_turn(@arcs[link.edge], link.neighbor) { return link }
    @links_tried[node] += 1
  }
}
