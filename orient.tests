import sim
import tasks

test "a graph keeps its edges in order, with its loops and repeats" {
  edges: List<Edge> = [Edge.free(0, 1), Edge.fixed(1, 0), Edge.free(0, 1), Edge.free(2, 2)]
  graph = Graph.new(4, edges)
  expect graph.node_count == 4 and graph.edges == edges
}

test "the first edge that leaves the graph is named" {
  node = each(-1, 2, Int.min_value(), Int.max_value())
  stray = each(Edge.free(0, node), Edge.free(node, 0), Edge.fixed(1, node), Edge.fixed(node, 1))
  edges: List<Edge> = [Edge.free(0, 1), stray, Edge.free(7, 7)]
  expect Graph.new(2, edges) fails NoSuchNode(problem) and problem == NoSuchNode { edge: 1, node }
}

test "an edge with both ends outside the graph is named with the end that's written first" {
  expect Graph.new(2, [Edge.free(0, 1), Edge.free(5, -3)]) fails NoSuchNode { edge: 1, node: 5 }
}

test "a negative node count or limit is the caller's mistake, and panics" {
  sim.allow_panics(2)
  negative = each(-1, Int.min_value())
  graph = Graph.new(1, [])
  expect tasks.isolated(() => Graph.new(negative, [])) fails tasks.StopReport
  expect tasks.isolated(() => graph.spread_load_within(negative)) fails tasks.StopReport
}

expect Graph.new(0, [Edge.free(0, 0)]) fails NoSuchNode { edge: 0, node: 0 }
expect "{NoSuchNode { edge: 3, node: 9 }}" == "edge 3 touches node 9, which isn't in the graph"
