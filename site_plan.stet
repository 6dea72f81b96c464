// The third goal: a plan for any site, which loses no route.
part of orient

import ./search/within_zones
import ./search/zoning

// What a site plan does with an edge.
pub type Direction = one_way(Arc) | two_way

// `directions` has one for each edge, in the order of the edges. Two nodes share a zone just when
// each can reach the other. A zone's nodes are in rising order, and the zones are in the order of
// their lowest nodes.
pub data SitePlan { directions: List<Direction>, zones: List<List<Int>> }

// Makes every edge one-way that can be, without losing a route.
pub fn Graph.plan_site(self) -> SitePlan uses nothing {
  labels = zoning.search(Links.new(self))
  zones = zoning.list(labels)
  directions = within_zones.search(self, labels, zones.map(zone => zone[0]))
  SitePlan { directions, zones }
}

// The same nodes, with other edges.
internal fn Graph.with_edges(self, take edges: List<Edge>) -> Graph {
  Graph { node_count: @node_count, edges }
}
