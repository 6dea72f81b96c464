// Evens out the loads by reversing whole paths.
//
// A node can pass a free edge that it holds to the edge's other end. Doing that all along a path
// moves one unit of load from its first node to its last, and leaves those between as they were.
//
// We pick a target halfway between a group's lightest and heaviest loads, and move all that we can
// from nodes above it to nodes below it. The group then falls into a heavy part, which has nowhere
// to pass its load, and a light part. No edge between those needs to turn again, so each part is
// evened out by itself, with half the range of loads.

import ../orient { Arc }
import ./links { Link, Links }

// A distance is a number of edges, or one of these.
const not_in_group = -2
const unreached = -1

type Balancer {
  links: read Links,
  arcs: List<Arc>,
  loads: List<Int>,
  // How far each node is from the nearest node that's above the target.
  distances: List<Int>,
  // How many of each node's free links have been found useless in this round.
  links_tried: List<Int>,
  // Scratch space for `relieve`.
  path: List<Link> = [],
}

// Each node's load is its level or one more, and no free edge is held by the end with the higher
// level. That's the evidence that the spread can't be improved.
pub data Balanced { arcs: List<Arc>, levels: List<Int> }

pub fn search(links: Links, take arcs: List<Arc>, take loads: List<Int>) -> Balanced {
  node_count = loads.size
  var balancer = Balancer {
    links,
    arcs,
    loads,
    distances: List.filled(node_count, not_in_group),
    links_tried: List.filled(node_count, 0),
  }

  var levels = List.filled(node_count, 0)
  var groups: List<List<Int>> = [List.filled_by(node_count, node => node)]
  while groups.pop() is some(group) {
    if group.is_empty() { continue }
    (lightest, heaviest) = balancer.load_range(group)
    if heaviest - lightest <= 1 {
      for node in group { levels[node] = lightest }
    } else {
      (light, heavy) = balancer.split(group, (lightest + heaviest) / 2)
      groups.push(light)
      groups.push(heavy)
    }
  }

  Balanced { arcs: take balancer.arcs, levels }
}

fn Balancer.load_range(self, group: [Int]) -> (Int, Int) {
  var lightest = @loads[group[0]], heaviest = lightest
  for node in group {
    lightest = min(lightest, @loads[node])
    heaviest = max(heaviest, @loads[node])
  }

  (lightest, heaviest)
}

// Returns the group's light part, with loads of at most `target`, and its heavy part, with loads of
// at least `target`. The light part holds every free edge between them.
fn Balancer.split(edit self, group: [Int], target: Int) -> (List<Int>, List<Int>) {
  for node in group { @distances[node] = unreached }
  var reached = copy group

  // As in Dinic's algorithm, each round uses up the shortest paths, so the next one's are longer.
  loop {
    reached.retain(node => @loads[node] > target)
    @measure_distances(edit reached)
    if reached.all(node => @loads[node] >= target) { break }
    for node in reached {
      while @loads[node] < target and @relieve(node, target) {}
    }

    for node in reached { @distances[node] = unreached }
  }

  light = group.filter(node => @distances[node] == unreached)
  heavy = group.filter(node => @distances[node] != unreached)
  for node in group { @distances[node] = not_in_group }
  (light, heavy)
}

// Adds to `reached` each node of the group that its nodes can pass load to, nearest first.
fn Balancer.measure_distances(edit self, edit reached: List<Int>) {
  for node in reached { @distances[node] = 0 }
  var next = 0
  while reached.get(next) is some(node) {
    next += 1
    @links_tried[node] = 0
    for link in @links.free(node) {
      if @distances[link.neighbor] == unreached and @arcs[link.edge].to == node {
        @distances[link.neighbor] = @distances[node] + 1
        reached.push(link.neighbor)
      }
    }
  }
}

// Moves one unit of load to `taker` along a shortest path from a node that's above the target.
// Returns false if this round has no such path left.
fn Balancer.relieve(edit self, taker: Int, target: Int) -> Bool {
  var node = taker
  while @loads[node] <= target {
    if @next_giver(node) is some(link) {
      @path.push(Link { neighbor: node, edge: link.edge })
      node = link.neighbor
    } else {
      // This is a dead end for the rest of the round.
      @distances[node] = unreached
      back = @path.pop() else return false
      node = back.neighbor
    }
  }

  @loads[node] -= 1
  while @path.pop() is some(link) {
    @arcs[link.edge] = Arc { from: node, to: link.neighbor }
    node = link.neighbor
  }

  @loads[taker] += 1
  true
}

// Finds an edge that could be passed to `node` by a neighbor that's one step nearer to a source.
fn Balancer.next_giver(edit self, node: Int) -> Link? {
  distance = @distances[node]
  if distance <= 0 { return none }
  loop {
    link = try @links.free(node).get(@links_tried[node])
    if @distances[link.neighbor] == distance - 1 and @arcs[link.edge].from == node { return link }
    @links_tried[node] += 1
  }
}
