// Turns two-way links into one-way links, either keeping everything reachable or spreading the
// incoming edges evenly, and names what stands in the way. It can also plan a whole site, with
// short trips, leaving two-way just the links that have to be.

pub module

// Every graph gets an answer. These lines also cover the modules in search/, and any later call.
must not panic
must terminate
must be proved

part reachability
part loads
part away
part site_plan
part proofs/routes
part proofs/counting
part proofs/passing
part proofs/away
part proofs/zones
part proofs/site_plan

import ./search/links { Links }

// A link between two nodes. A fixed edge has to run from `from` to `to`, and a free one may be
// given either direction.
pub data Edge { from: Int, to: Int, is_fixed: Bool }

pub fn Edge.free(a: Int, b: Int) -> Edge {
  claim result.from == a and result.to == b and not result.is_fixed

  Edge { from: a, to: b, is_fixed: false }
}

pub fn Edge.fixed(from: Int, to: Int) -> Edge {
  // It can only ever point the way that the caller said.
  claim result.is_fixed and every arc: Arc { result.allows(arc) == (arc == Arc { from, to }) }

  Edge { from, to, is_fixed: true }
}

// An edge with its direction. An answer has one for each edge, in the order of the edges.
pub data Arc { from: Int, to: Int }

// Nodes are numbered from 0, and an edge is known by its position in `edges`.
pub type Graph { pub readonly node_count: Size, pub readonly edges: List<Edge> }
  claim every edge in @edges { 0 <= edge.from < @node_count and 0 <= edge.to < @node_count }

// The edge at position `edge` has an end, `node`, that isn't in the graph.
pub data NoSuchNode { edge: Size, node: Int }

NoSuchNode is Shown {
  fn text(self) -> Text {
    "edge {@edge} touches node {@node}, which isn't in the graph"
  }
}

// An edge may join a node to itself, and several edges may join the same two nodes.
pub fn Graph.new(node_count: Size, take edges: List<Edge>) -> Graph fails NoSuchNode {
  claim succeeds
    == every edge in old edges { 0 <= edge.from < node_count and 0 <= edge.to < node_count }

  claim if succeeds {
    result.node_count == node_count and result.edges == old edges
  }

  // A refusal names the first edge that leaves the graph, and an end of it that does.
  claim if fails NoSuchNode(stray) {
    (old edges).get(stray.edge) is some(edge)
      and (stray.node == edge.from or stray.node == edge.to)
      and not 0 <= stray.node < node_count
      and every earlier in (old edges)[..stray.edge] {
        0 <= earlier.from < node_count and 0 <= earlier.to < node_count
      }
  }

  for index, edge in edges {
    if not 0 <= edge.from < node_count { fail NoSuchNode { edge: index, node: edge.from } }
    if not 0 <= edge.to < node_count { fail NoSuchNode { edge: index, node: edge.to } }
  }

  Graph { node_count, edges }
}

// Whether the arc is a direction that this edge may be given.
pub spec fn Edge.allows(self, arc: Arc) -> Bool {
  (arc.from == @from and arc.to == @to) or (not @is_fixed and arc.from == @to and arc.to == @from)
}

// Whether each edge has exactly one direction, and each fixed edge still has its own.
pub spec fn Graph.is_orientation(self, arcs: [Arc]) -> Bool {
  arcs.size == @edges.size and every index, edge in @edges { edge.allows(arcs[index]) }
}

internal spec fn Graph.has_node(self, node: Int) -> Bool { 0 <= node < @node_count }

// Whether the edge at that position may be made to point from one node to the other.
internal spec fn Graph.can_go(self, edge: Int, from: Int, to: Int) -> Bool {
  0 <= edge < @edges.size
    and ((@edges[edge].from == from and @edges[edge].to == to)
      or (not @edges[edge].is_fixed and @edges[edge].from == to and @edges[edge].to == from))
}

internal spec fn Graph.is_free_between(self, edge: Int, a: Int, b: Int) -> Bool {
  @can_go(edge, a, b) and not @edges[edge].is_fixed
}

// Every edge in the direction that it was written in.
pub spec fn Graph.written(self) -> [Arc] {
  @edges.map(edge => Arc { from: edge.from, to: edge.to })
}

// Returns the directions that a search starts from.
internal fn Graph.as_written(self) -> List<Arc> {
  claim result == @written()

  @edges.map(edge => Arc { from: edge.from, to: edge.to })
}

// Whether these are nodes of the graph, at least one, in rising order and with no repeats.
pub spec fn Graph.is_node_set(self, nodes: [Int]) -> Bool {
  nodes.size > 0 and is_rising(nodes) and every node in nodes { 0 <= node < @node_count }
}

pub spec fn is_rising(nodes: [Int]) -> Bool {
  every i in 0..nodes.size {
    every j in 0..i { nodes[j] < nodes[i] }
  }
}

// Returns the nodes that are flagged.
internal fn members(is_member: [Bool]) -> List<Int> {
  claim is_rising(result)
  claim every node in result { 0 <= node < is_member.size and is_member[node] }
  claim every node in 0..is_member.size { result.has(node) == is_member[node] }

  var nodes = List<Int>()
  for node, is_flagged in is_member {
    if is_flagged { nodes.push(node) }
  }

  nodes
}

const nodes_in_a_message = 8

// Names a set of nodes for a message. A failure's fields have the whole set.
fn describe(nodes: [Int]) -> Text {
  named = nodes.first_items(nodes_in_a_message).map(node => "{node}").join(", ")
  if nodes.size == 1 { return "node {named}" }
  if nodes.size <= nodes_in_a_message { return "nodes {named}" }
  "nodes {named} and {nodes.size - nodes_in_a_message} more"
}
