// Finds the cheapest routes from some nodes to all the rest, by Dijkstra's search.

import ../../orient { Graph }
import ../links { Links }

// The last edge of a route, and what the whole route costs.
pub data Hop { edge: Int, from: Int, to: Int, cost: F64 }

// The extra cost of going the way that an edge is written, and of going the other way.
pub data Toll { along: F64 = 0.0, against: F64 = 0.0 }

// Each edge costs 1, plus its toll. Adding in another order would round differently, which could
// settle a tie between two routes the other way, and so change a plan.
pub fn cost_after_edge(cost_so_far: F64, toll: F64) -> F64 { cost_so_far + 1.0 + toll }

type Frontier {
  links: read Links,
  tolls: [Toll],
  is_reached: List<Bool>,
  // The cost of the cheapest hop to each node so far.
  costs: List<F64>,
  hops: Heap<Hop>,
}

// Searches from each root in turn, among the nodes that no earlier root has reached. A hop comes
// after the one that leads to its start.
pub fn search(links: Links, tolls: [Toll], roots: [Int]) -> List<Hop> {
  proved require tolls.size == links.graph.edges.size
  proved require every root in roots { links.graph.has_node(root) }
  claim are_real(links.graph, result)
  claim never panics
  claim terminates

  node_count = links.graph.node_count
  var frontier = Frontier {
    links,
    tolls,
    is_reached: List.filled(node_count, false),
    costs: List.filled(node_count, F64.infinity()),
    hops: Heap(),
  }

  var taken = List<Hop>()
  for root in roots {
    invariant frontier.links == links and frontier.is_sound() and are_real(links.graph, taken)

    if not frontier.is_reached[root] { frontier.reach(root, 0.0) }
    while frontier.hops.pop(is_cheaper) is some(hop) {
      invariant frontier.links == links and frontier.is_sound() and are_real(links.graph, taken)
      decreases (frontier.nodes_left(), frontier.hops.size)

      if frontier.is_reached[hop.to] { continue }
      taken.push(hop)
      frontier.reach(hop.to, hop.cost)
    }
  }

  taken
}

fn Frontier.reach(edit self, node: Int, cost_so_far: F64) {
  proved require @is_sound(), @is_reached.get(node) == false
  claim @links == old @links and @is_sound() and @nodes_left() < (old self).nodes_left()

  @is_reached[node] = true
  for link in @links.exits(node) {
    if @is_reached[link.neighbor] { continue }
    is_as_written = @links.graph.edges[link.edge].from == node
    toll = if is_as_written { @tolls[link.edge].along } else { @tolls[link.edge].against }
    cost = cost_after_edge(cost_so_far, toll)
    if cost < @costs[link.neighbor] {
      @costs[link.neighbor] = cost
      @hops.push(Hop { edge: link.edge, from: node, to: link.neighbor, cost }, is_cheaper)
    }
  }
}

fn is_cheaper(a: Hop, b: Hop) -> Bool { a.cost < b.cost }

spec fn are_real(graph: Graph, hops: [Hop]) -> Bool {
  every hop in hops { graph.can_go(hop.edge, hop.from, hop.to) }
}

spec fn Frontier.is_sound(self) -> Bool {
  @tolls.size == @links.graph.edges.size
    and @is_reached.size == @links.graph.node_count
    and @costs.size == @links.graph.node_count
    and are_real(@links.graph, @hops.items())
}

spec fn Frontier.nodes_left(self) -> Int { @is_reached.count(flag => not flag) }
