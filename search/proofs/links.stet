// Why the counting sort puts both ends of every edge in the right runs, and nothing else.
part of links

spec fn start_run(edge: Edge) -> Int {
  edge.from * runs_per_node + if edge.is_fixed { fixed_out } else { free }
}

spec fn end_run(edge: Edge) -> Int {
  edge.to * runs_per_node + if edge.is_fixed { fixed_in } else { free }
}

spec fn run_size(edges: [Edge], run: Int) -> Int {
  edges.count(edge => start_run(edge) == run) + edges.count(edge => end_run(edge) == run)
}

// The number of links in earlier runs, which is where this run starts.
spec fn ends_before(edges: [Edge], run: Int) -> Int {
  edges.count(edge => start_run(edge) < run) + edges.count(edge => end_run(edge) < run)
}

proof fn next_run_follows(edges: [Edge], run: Int) {
  about run_size(edges, run)
  claim ends_before(edges, run + 1) == ends_before(edges, run) + run_size(edges, run)
}

proof fn runs_are_in_order(edges: [Edge]) {
  claim every earlier: Int, later: Int {
    if earlier < later { ends_before(edges, earlier + 1) <= ends_before(edges, later) }
  }
}

proof fn one_more_edge(edges: [Edge], index: Int) {
  require 0 <= index < edges.size
  claim every run: Int {
    run_size(edges[..index + 1], run)
      == run_size(edges[..index], run)
        + Int(start_run(edges[index]) == run)
        + Int(end_run(edges[index]) == run)
  }
}

// Whether the link is an end of one of the edges, and that end goes in this run.
spec fn belongs(edges: [Edge], link: Link, run: Int) -> Bool {
  edge = edges.get(link.edge) else return false
  (run == start_run(edge) and link.neighbor == edge.to)
    or (run == end_run(edge) and link.neighbor == edge.from)
}

// Whether the filled part of each run is within that run, and has only links that belong there.
spec fn is_sound(edges: [Edge], starts: [Int], links: [Link]) -> Bool {
  every run, start in starts {
    ends_before(edges, run) <= start <= ends_before(edges, run + 1) <= links.size
      and every at in start..ends_before(edges, run + 1) { belongs(edges, links[at], run) }
  }
}

// Whether the filled part of the run has that link.
spec fn is_listed(
  edges: [Edge],
  starts: [Int],
  links: [Link],
  run: Int,
  neighbor: Int,
  edge: Int,
) -> Bool {
  0 <= run < starts.size and any at, link in links {
    starts[run] <= at < ends_before(edges, run + 1)
      and link.neighbor == neighbor
      and link.edge == edge
  }
}

// Whether both ends of the edge at that position are listed.
spec fn is_placed(edges: [Edge], starts: [Int], links: [Link], index: Int) -> Bool {
  edge = edges.get(index) else return false
  is_listed(edges, starts, links, start_run(edge), edge.to, index)
    and is_listed(edges, starts, links, end_run(edge), edge.from, index)
}

spec fn is_sorted_into_runs(graph: Graph, starts: [Int], links: [Link]) -> Bool {
  starts.size == graph.node_count * runs_per_node + 1
    and (every run, start in starts { start == ends_before(graph.edges, run) })
    and is_sound(graph.edges, starts, links)
    and every index in 0..graph.edges.size { is_placed(graph.edges, starts, links, index) }
}

proof fn fixed_run_sizes(edges: [Edge], node: Int) {
  claim run_size(edges, node * runs_per_node + fixed_in)
    == edges.count(edge => edge.is_fixed and edge.to == node)
  claim run_size(edges, node * runs_per_node + fixed_out)
    == edges.count(edge => edge.is_fixed and edge.from == node)
}
