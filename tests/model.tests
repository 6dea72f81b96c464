// A slow, plain account of the spec's words. It calls none of the package's logic.
import orient { Arc, Edge, Graph }

pub fn all_orientations(graph: Graph) -> List<List<Arc>> {
  var all: List<List<Arc>> = [[]]
  for edge in graph.edges {
    all = all.flat_map(arcs => directions(edge).map(arc => arcs + [arc]))
  }

  all
}

pub fn directions(edge: Edge) -> List<Arc> {
  forward = Arc { from: edge.from, to: edge.to }
  if edge.is_fixed { [forward] } else { [forward, Arc { from: edge.to, to: edge.from }] }
}

pub fn is_orientation(graph: Graph, arcs: [Arc]) -> Bool {
  arcs.size == graph.edges.size and every i, edge in graph.edges { directions(edge).has(arcs[i]) }
}

pub fn everyone_gets_everywhere(node_count: Size, arcs: [Arc]) -> Bool {
  routes(node_count, arcs).all(reached => reached.size == node_count)
}

// The nodes that each node has a route to.
pub fn routes(node_count: Size, arcs: [Arc]) -> List<Set<Int>> {
  List.filled_by(node_count, start => {
    var reached = Set.of([start]), size_before = 0
    while reached.size > size_before {
      size_before = reached.size
      for arc in arcs {
        if reached.has(arc.from) { reached.add(arc.to) }
      }
    }

    reached
  })
}

pub fn routes_today(graph: Graph) -> List<Set<Int>> {
  routes(graph.node_count, graph.edges.flat_map(directions))
}

// Whether each direction of the edge would lose a route, with the other edges left as they are.
pub fn needs_both_ways(graph: Graph, index: Int) -> Bool {
  directions(graph.edges[index]).all(arc => {
    var edges = copy graph.edges
    edges[index] = Edge.fixed(arc.from, arc.to)
    routes_today(Graph.new(graph.node_count, edges)) != routes_today(graph)
  })
}

pub fn zones(graph: Graph) -> List<List<Int>> {
  today = routes_today(graph)
  var all = List<List<Int>>()
  for node, reached in today {
    all.push_unique(reached.keys().filter(other => today[other].has(node)).sorted())
  }

  all
}

// Whether these are nodes of the graph, at least one, in rising order and with no repeats.
pub fn is_node_set(graph: Graph, nodes: [Int]) -> Bool {
  not nodes.is_empty()
    and nodes.is_sorted()
    and Set.of(nodes).size == nodes.size
    and nodes.all(node => 0 <= node < graph.node_count)
}

pub fn can_leave(edge: Edge, group: [Int]) -> Bool {
  directions(edge).any(arc => group.has(arc.from) and not group.has(arc.to))
}

pub fn loads_of(node_count: Size, arcs: [Arc]) -> List<Int> {
  List.filled_by(node_count, node => arcs.count(arc => arc.to == node))
}

pub fn busiest_first(loads: [Int]) -> List<Int> { loads.sorted().reversed() }

// The loads of the most even orientation, from the busiest node's down.
pub fn most_even_loads(graph: Graph) -> List<Int> {
  all_orientations(graph).map(arcs => busiest_first(loads_of(graph.node_count, arcs))).min()
    else panic("every graph has an orientation")
}

// The orientations that give nothing to a node that's away.
pub fn all_covers(graph: Graph, away: [Int]) -> List<List<Arc>> {
  all_orientations(graph).filter(arcs => arcs.all(arc => not away.has(arc.to)))
}

// The giver, and each node that reversing some path of free edges would move its load to.
pub fn could_take_load(graph: Graph, arcs: [Arc], giver: Int) -> List<Int> {
  var takers = Set.of([giver])
  for _ in 0..graph.node_count {
    for i, arc in arcs {
      if not graph.edges[i].is_fixed and takers.has(arc.to) { takers.add(arc.from) }
    }
  }

  takers.keys().sorted()
}

// Whether reversing some path of free edges would move load to a node that has at least two fewer.
pub fn can_be_improved(graph: Graph, arcs: [Arc]) -> Bool {
  loads = loads_of(graph.node_count, arcs)

  // The heaviest load that each node could take some of.
  var heaviest = copy loads
  for _ in 0..graph.node_count {
    for i, arc in arcs {
      if not graph.edges[i].is_fixed {
        heaviest[arc.from] = max(heaviest[arc.from], heaviest[arc.to])
      }
    }
  }

  any node in 0..graph.node_count { heaviest[node] >= loads[node] + 2 }
}
