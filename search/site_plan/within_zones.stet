// Chooses directions that keep the routes within every zone, in one run of the one-way search.
//
// That search needs a graph in which everyone can get everywhere. So it's given one whose edges
// between zones are out of use, and whose zones are tied together by extra edges. Each of those is
// a bridge, so no route within a zone can come to rely on it.

part proofs/within_zones

import ../../orient {
  Arc, Direction, Edge, Graph, has_route, are_carried, empty_route, open_edge_is_a_route,
  route_is_carried, route_keeps_its_side, steps_keep_routes, todays_arcs_can_go,
}
import ../links { Links }
import ../reachability/one_way { Found, crossings, crossings_are_bridges, is_real_bridge }
import ./zones { Zones }

pub fn search(graph: Graph, zones: Zones) -> List<Direction> {
  spec labels = zones.labels
  proved require zones.are_of(graph)
  claim graph.allows(result) and graph.keeps_routes(result)
  claim every edge, direction in result {
    if direction is :two_way { graph.is_bridge_in_zone(labels, edge) }
  }

  claim never panics
  claim terminates

  spec anchors = anchors_of(zones)
  tied = tie_zones(graph, zones)
  found = one_way.search(Links.new(tied), :keep_two_way) catch obstacle {
    proof if obstacle is :no_way_out(group) {
      ties_leave_a_way_out(graph, labels, anchors, tied, group)
    }

    never
  }

  var is_bridge = List.filled(tied.edges.size, false)
  for at, bridge in found.bridges {
    invariant every edge, flag in is_bridge { flag == found.bridges[..at].has(edge) }

    is_bridge[bridge] = true
  }

  var directions = List<Direction>()
  for index, edge in graph.edges {
    invariant directions.size == index and follow(graph, found, directions)

    arc = if edge.is_fixed { Arc { from: edge.from, to: edge.to } } else { found.arcs[index] }
    directions.push(if is_bridge[index] { :two_way } else { :one_way(arc) })
  }

  proof bridges_split_zones(graph, labels, anchors, tied, found)
  proof directions_keep_routes(graph, labels, anchors, tied, found, directions)
  directions
}

// Each zone's lowest node is its *anchor*, and is tied to the first zone's.
fn tie_zones(graph: Graph, zones: Zones) -> Graph {
  proved require zones.are_of(graph)
  claim is_tied(graph, zones.labels, anchors_of(zones), result)

  ties = zones.members.map(zone => Edge.free(zones.members[0][0], zone[0]))
  graph.with_edges(zones.inner_edges(graph) + ties)
}
