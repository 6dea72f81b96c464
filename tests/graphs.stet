// Builds plain graphs for the tests and the scripts, and numbers them in other ways.
import orient { Edge, Graph }
import random

// A graph with just enough nodes for its edges.
pub fn graph_of(take edges: List<Edge>) -> Graph {
  var node_count = 0
  for edge in edges { node_count = max(node_count, max(edge.from, edge.to) + 1) }
  valid_graph(node_count, edges)
}

fn valid_graph(node_count: Size, take edges: List<Edge>) -> Graph {
  Graph.new(node_count, edges) catch e { panic("{e}") }
}

pub fn grid(width: Int, length: Int) -> List<Edge> {
  var edges = List<Edge>()
  for node in 0..width * length {
    if node % width > 0 { edges.push(Edge.free(node - 1, node)) }
    if node >= width { edges.push(Edge.free(node - width, node)) }
  }

  edges
}

pub fn ring(size: Size, first: Int = 0) -> List<Edge> {
  List.filled_by(size, i => Edge.free(first + i, first + (i + 1) % size))
}

// A ring, and a hub that's joined to all of it.
pub fn wheel(size: Size) -> List<Edge> {
  ring(size) + List.filled_by(size, i => Edge.free(i, size))
}

// Calls `check` with every graph of that many nodes and up to that many edges, in every order.
pub fn each_graph<E>(node_count: Size, max_edges: Int, check: fn(Graph) fails E) fails E {
  var choices = List<Edge>()
  for a in 0..node_count {
    for b in 0..node_count { choices.extend([Edge.free(a, b), Edge.fixed(a, b)]) }
  }

  for edge_count in 0..=max_edges {
    for number in 0..choices.size.pow(edge_count) {
      edges = List.filled_by(edge_count, i => choices[number / choices.size.pow(i) % choices.size])
      check(valid_graph(node_count, edges))
    }
  }
}

pub fn random_graph(edit rng: random.Rng, node_count: Size, edge_count: Size) -> Graph {
  fixed_in_four = rng.below(4)
  valid_graph(node_count, List.filled_by(edge_count, _ => Edge {
    from: rng.below(node_count),
    to: rng.below(node_count),
    is_fixed: rng.below(4) < fixed_in_four,
  }))
}

// The same edge, written either way round if it's free.
pub fn either_way(edge: Edge, edit rng: random.Rng) -> Edge {
  if edge.is_fixed or rng.below(2) == 0 { edge } else { Edge.free(edge.to, edge.from) }
}

// The same graph, with its nodes numbered and its edges ordered and written at random.
pub fn shuffled(graph: Graph, edit rng: random.Rng) -> Graph {
  var numbers = List.filled_by(graph.node_count, node => node)
  rng.shuffle(edit numbers)
  var edges = graph.edges.map(edge => {
    either_way(Edge { ..edge, from: numbers[edge.from], to: numbers[edge.to] }, edit rng)
  })

  rng.shuffle(edit edges)
  graph_of(edges)
}

// The graph of these edges in order, and then that many shuffles of it.
pub fn numberings(edges: [Edge], edit rng: random.Rng, shuffles: Size = 1) -> List<Graph> {
  in_order = graph_of(edges)
  [in_order] + List.filled_by(shuffles, _ => shuffled(in_order, edit rng))
}

// The same graph, on nodes 0, `step`, twice that and so on. The nodes between them are unused.
pub fn spaced_out(graph: Graph, step: Int) -> Graph {
  edges = graph.edges.map(edge => Edge { ..edge, from: edge.from * step, to: edge.to * step })
  valid_graph(graph.node_count * step, edges)
}
