// Finds the edges at a node.

import ../orient { Edge }

// An edge, as seen from one of its ends.
pub data Link { neighbor: Int, edge: Int }

// Each node has three runs in `links`: its fixed edges out, its free edges, and its fixed edges in.
// So the links that a search may follow are always one slice.
pub type Links { starts: List<Int>, links: List<Link> }

const fixed_out = 0
const free = 1
const fixed_in = 2
const runs_per_node = 3

fn run_of(node: Int, kind: Int) -> Int { node * runs_per_node + kind }

fn run_at_start(edge: Edge) -> Int {
  run_of(edge.from, if edge.is_fixed { fixed_out } else { free })
}

fn run_at_end(edge: Edge) -> Int {
  run_of(edge.to, if edge.is_fixed { fixed_in } else { free })
}

// A counting sort, which keeps each run in the order of the edges.
pub fn Links.new(node_count: Size, edges: [Edge]) -> Links {
  var starts = List.filled(node_count * runs_per_node + 1, 0)
  for edge in edges {
    starts[run_at_start(edge)] += 1
    starts[run_at_end(edge)] += 1
  }

  // Each entry is now set to the end of its run, and moves to the start as the run is filled.
  for run in 1..starts.size { starts[run] += starts[run - 1] }
  var links = List.filled(2 * edges.size, Link { neighbor: 0, edge: 0 })
  for index, edge in reverse edges {
    starts[run_at_end(edge)] -= 1
    links[starts[run_at_end(edge)]] = Link { neighbor: edge.from, edge: index }
    starts[run_at_start(edge)] -= 1
    links[starts[run_at_start(edge)]] = Link { neighbor: edge.to, edge: index }
  }

  Links { starts, links }
}

fn Links.runs(self, node: Int, first: Int, last: Int) -> [Link] {
  @links[@starts[run_of(node, first)]..@starts[run_of(node, last) + 1]]
}

pub fn Links.all(self, node: Int) -> [Link] { @runs(node, fixed_out, fixed_in) }

pub fn Links.free(self, node: Int) -> [Link] { @runs(node, free, free) }

// The edges by which someone could leave the node.
pub fn Links.exits(self, node: Int) -> [Link] { @runs(node, fixed_out, free) }

// How many more fixed edges enter the node than leave it.
pub fn Links.fixed_surplus(self, node: Int) -> Int {
  @runs(node, fixed_in, fixed_in).size - @runs(node, fixed_out, fixed_out).size
}
