// Finds the edges at a node.

part proofs/links

import ../orient { Edge, Graph }

// An edge, as seen from one of its ends.
pub data Link { neighbor: Int, edge: Int }

// Each node has three runs in `links`: its fixed edges out, its free edges, and its fixed edges in.
// So the links that a search may follow are always one slice.
pub type Links { pub readonly graph: read Graph, starts: List<Int>, links: List<Link> }
  claim is_sorted_into_runs(@graph, @starts, @links)

const fixed_out = 0
const free = 1
const fixed_in = 2
const runs_per_node = 3

fn run_of(node: Int, kind: Int) -> Int { node * runs_per_node + kind }

fn run_at_start(edge: Edge) -> Int {
  run_of(edge.from, if edge.is_fixed { fixed_out } else { free })
}

fn run_at_end(edge: Edge) -> Int {
  run_of(edge.to, if edge.is_fixed { fixed_in } else { free })
}

// A counting sort, which keeps each run in the order of the edges.
pub fn Links.new(graph: Graph) -> Links {
  claim result.graph == graph
  claim never panics

  // Each entry starts at the end of its run, and moves to the start as the run is filled.
  edges = graph.edges
  var starts = run_ends(graph)
  var links = List.filled(2 * edges.size, Link { neighbor: 0, edge: 0 })
  for index, edge in reverse edges {
    invariant every run, start in starts {
      start == ends_before(edges, run) + run_size(edges[..index], run)
    }

    invariant is_sound(edges, starts, links)
    invariant every done in index..edges.size { is_placed(edges, starts, links, done) }

    proof one_more_edge(edges, index)
    at_end = Link { neighbor: edge.from, edge: index }
    prepend(edit starts, edit links, run_at_end(edge), at_end, proof_only(edges))
    at_start = Link { neighbor: edge.to, edge: index }
    prepend(edit starts, edit links, run_at_start(edge), at_start, proof_only(edges))
  }

  Links { graph, starts, links }
}

// Returns where each run will end. The last run belongs to no node, and stays empty.
fn run_ends(graph: Graph) -> List<Int> {
  claim result.size == graph.node_count * runs_per_node + 1
  claim every run, end in result { end == ends_before(graph.edges, run + 1) }
  claim never panics

  var ends = List.filled(graph.node_count * runs_per_node + 1, 0)
  for index, edge in graph.edges {
    invariant every run, size in ends { size == run_size(graph.edges[..index], run) }

    ends[run_at_start(edge)] += 1
    ends[run_at_end(edge)] += 1
  }

  for run in 1..ends.size {
    invariant every done in 0..run { ends[done] == ends_before(graph.edges, done + 1) }
    invariant every left in run..ends.size { ends[left] == run_size(graph.edges, left) }

    ends[run] += ends[run - 1]
  }

  ends
}

// Puts the link in front of those that its run already has.
fn prepend(
  edit starts: [Int],
  edit links: [Link],
  run: Int,
  link: Link,
  edges: ProofOnly<List<Edge>>,
) {
  proved require 0 <= run < starts.size, links.size == 2 * edges.size
  proved require starts[run] > ends_before(edges, run)
  proved require is_sound(edges, starts, links), belongs(edges, link, run)
  claim starts == (old starts).with_item_at(run, (old starts)[run] - 1)
  claim is_sound(edges, starts, links)
  claim is_listed(edges, starts, links, run, link.neighbor, link.edge)
  claim every other: Int, neighbor: Int, edge: Int {
    if is_listed(edges, old starts, old links, other, neighbor, edge) {
      is_listed(edges, starts, links, other, neighbor, edge)
    }
  }

  claim never panics

  proof runs_are_in_order(edges)
  starts[run] -= 1
  links[starts[run]] = link
}

fn Links.runs(self, node: Int, first: Int, last: Int) -> [Link] {
  @links[@starts[run_of(node, first)]..@starts[run_of(node, last) + 1]]
}

pub fn Links.free(self, node: Int) -> [Link] {
  proved require @graph.has_node(node)
  claim result == @free_at(node)
  claim never panics

  @runs(node, free, free)
}

// The edges by which someone could leave the node.
pub fn Links.exits(self, node: Int) -> [Link] {
  proved require @graph.has_node(node)
  claim result == @exits_at(node)
  claim never panics

  @runs(node, fixed_out, free)
}

// How many more fixed edges enter the node than leave it.
pub fn Links.fixed_surplus(self, node: Int) -> Int {
  proved require @graph.has_node(node)
  claim result
    == @graph.edges.count(edge => edge.is_fixed and edge.to == node)
      - @graph.edges.count(edge => edge.is_fixed and edge.from == node)
  claim never panics

  proof fixed_run_sizes(@graph.edges, node)
  @runs(node, fixed_in, fixed_in).size - @runs(node, fixed_out, fixed_out).size
}

// What `free` returns: each free edge at the node, and nothing else.
pub spec fn Links.free_at(self, node: Int) -> [Link] {
  opaque

  require @graph.has_node(node)
  claim every link in result { @graph.is_free_between(link.edge, node, link.neighbor) }
  claim every edge: Int, neighbor: Int {
    if @graph.is_free_between(edge, node, neighbor) { has_link(result, edge, neighbor) }
  }

  @links[@starts[node * runs_per_node + free]..@starts[node * runs_per_node + fixed_in]]
}

// What `exits` returns: each edge that may point away from the node, and nothing else.
pub spec fn Links.exits_at(self, node: Int) -> [Link] {
  opaque

  require @graph.has_node(node)
  claim every link in result { @graph.can_go(link.edge, node, link.neighbor) }
  claim every edge: Int, neighbor: Int {
    if @graph.can_go(edge, node, neighbor) { has_link(result, edge, neighbor) }
  }

  @links[@starts[node * runs_per_node + fixed_out]..@starts[node * runs_per_node + fixed_in]]
}

pub spec fn has_link(links: [Link], edge: Int, neighbor: Int) -> Bool {
  any link in links { link.edge == edge and link.neighbor == neighbor }
}
