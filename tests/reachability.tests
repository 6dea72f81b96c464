import orient { Arc, Bridge, Edge, Graph, Obstacle }
import random
import ./graphs { each_graph, random_graph, ring }
import ./model
import ./refusals { obstacle_of }

test "one fixed edge decides the way around a ring" {
  graph = Graph.new(3, [Edge.free(0, 1), Edge.fixed(2, 1), Edge.free(2, 0)])
  expect graph.keep_reachable().map(arc => (arc.from, arc.to)) == [(1, 0), (2, 1), (0, 2)]
}

test "two edges between the same nodes go opposite ways" {
  graph = Graph.new(2, [Edge.free(0, 1), Edge.free(0, 1)])
  expect graph.keep_reachable() == [Arc { from: 0, to: 1 }, Arc { from: 1, to: 0 }]
}

test "with no node or one, everyone is already there" {
  expect Graph.new(each(0, 1), []).keep_reachable().is_empty()
  expect Graph.new(1, [Edge.free(0, 0)]).keep_reachable() == [Arc { from: 0, to: 0 }]
}

test "the one edge between two rings is a bridge" {
  graph = Graph.new(6, ring(3) + ring(3, first: 3) + [Edge.free(4, 1)])
  expect obstacle_of(graph) == :bridge(Bridge { edge: 6, side: [3, 4, 5] })
}

test "a bridge's side is the one without node 0, however the bridge is written" {
  bridge = each(Edge.free(2, 3), Edge.free(3, 2))
  expect obstacle_of(Graph.new(5, [bridge] + ring(3) + ring(2, first: 3)))
    == :bridge(Bridge { edge: 0, side: [3, 4] })

  // That holds even if node 0 is alone, and the other side is all the rest.
  expect obstacle_of(Graph.new(5, ring(4, first: 1) + [each(Edge.free(0, 2), Edge.free(2, 0))]))
    == :bridge(Bridge { edge: 4, side: [1, 2, 3, 4] })
}

test "a fixed edge that's the only link leaves no way out of the side that it points to" {
  rings = ring(3) + ring(3, first: 3)
  (near, far) = (each(0..3), each(3..6))
  expect obstacle_of(Graph.new(6, rings + [Edge.fixed(near, far)])) == :no_way_out([3, 4, 5])
  expect obstacle_of(Graph.new(6, rings + [Edge.fixed(far, near)])) == :no_way_out([0, 1, 2])
}

test "a ring that fixed edges only lead into has no way out" {
  graph = Graph.new(6, ring(3) + ring(3, first: 3) + [Edge.fixed(1, 4), Edge.fixed(2, 5)])
  expect obstacle_of(graph) == :no_way_out([3, 4, 5])
}

test "a graph in two pieces is refused" {
  expect obstacle_of(Graph.new(6, ring(3) + ring(3, first: 3))) == :no_way_out([0, 1, 2])
}

test "a refusal's message names the first few nodes" {
  expect "{Obstacle.bridge(Bridge { edge: 6, side: [3, 4] })}"
    == "edge 6 is a bridge, the only link to nodes 3, 4"
  expect "{Obstacle.no_way_out([5])}" == "there's no way out of node 5"
  expect "{Obstacle.no_way_out(List.filled_by(8, i => i))}"
    == "there's no way out of nodes 0, 1, 2, 3, 4, 5, 6, 7"
  expect "{Obstacle.no_way_out(List.filled_by(9, i => i))}"
    == "there's no way out of nodes 0, 1, 2, 3, 4, 5, 6, 7 and 1 more"
}

// Expects either directions that work or a real obstacle, and returns whether it got directions.
fn check_answer(graph: Graph) -> Bool {
  arcs = graph.keep_reachable() catch obstacle {
    match obstacle {
      :bridge(Bridge { edge, side }) => {
        expect model.is_node_set(graph, side) and not graph.edges[edge].is_fixed
        expect not side.has(0)
        for index, other in graph.edges {
          expect (side.has(other.from) != side.has(other.to)) == (index == edge)
        }
      }
      :no_way_out(group) => {
        expect model.is_node_set(graph, group) and group.size < graph.node_count
        expect not graph.edges.any(edge => model.can_leave(edge, group))
      }
    }

    return false
  }

  expect model.is_orientation(graph, arcs)
  expect model.everyone_gets_everywhere(graph.node_count, arcs)
  true
}

fn check_against_every_orientation(graph: Graph) {
  is_possible = model.all_orientations(graph)
    .any(arcs => model.everyone_gets_everywhere(graph.node_count, arcs))
  expect check_answer(graph) == is_possible
}

test "every graph of three nodes and up to four edges" {
  each_graph(3, 4, graph => check_against_every_orientation(graph))
}

test "small random graphs are refused just when no orientation works" (seed: u32) {
  var rng = random.new(seed)
  check_against_every_orientation(random_graph(edit rng, 2 + rng.below(4), rng.below(11)))
}

test "larger random graphs get directions or a real obstacle" {
  var rng = random.new(1), oriented = 0
  for _ in 0..2_000 {
    node_count = 4 + rng.below(16)
    graph = random_graph(edit rng, node_count, node_count * (2 + rng.below(3)))
    oriented += Int(check_answer(graph))
  }

  expect 500 < oriented < 1_500  // Both kinds of answer were tried often.
}
