// Chooses directions that keep the routes within every zone, in one run of the one-way search.
//
// That search needs a graph in which everyone can get everywhere. So it's given one whose edges
// between zones are out of use, and whose zones are tied together by extra edges. Each of those is
// a bridge, so no route within a zone can come to rely on it.

import ../orient { Arc, Direction, Edge, Graph }
import ./links { Links }
import ./one_way

// `anchors` has one node of each zone.
pub fn search(graph: Graph, labels: [Int], anchors: [Int]) -> List<Direction> {
  tied = tie_zones(graph, labels, anchors)
  found = one_way.search(Links.new(tied), :keep_two_way) catch _ { never }

  var is_bridge = List.filled(tied.edges.size, false)
  for bridge in found.bridges { is_bridge[bridge] = true }

  var directions = List<Direction>()
  for index, edge in graph.edges {
    arc = if edge.is_fixed { Arc { from: edge.from, to: edge.to } } else { found.arcs[index] }
    directions.push(if is_bridge[index] { :two_way } else { :one_way(arc) })
  }

  directions
}

// An edge between zones becomes a loop, so that the other edges keep their positions.
fn tie_zones(graph: Graph, labels: [Int], anchors: [Int]) -> Graph {
  inner = graph.edges.map(edge => {
    if labels[edge.from] == labels[edge.to] { edge } else { Edge.fixed(edge.from, edge.from) }
  })

  graph.with_edges(inner + anchors.map(anchor => Edge.free(anchors[0], anchor)))
}
