// The third goal: a plan for any site, which loses no route.
part of orient

import ./search/traffic
import ./search/within_zones
import ./search/zoning

// What a site plan does with an edge.
pub type Direction = one_way(Arc) | two_way

// `directions` has one for each edge, in the order of the edges. Two nodes share a zone just when
// each can reach the other. A zone's nodes are in rising order, and the zones are in the order of
// their lowest nodes.
pub data SitePlan { directions: List<Direction>, zones: List<List<Int>> }

// Makes every edge one-way that can be, without losing a route. Trips are kept short, but aren't
// the shortest possible.
pub fn Graph.plan_site(self) -> SitePlan uses nothing {
  links = Links.new(self)
  labels = zoning.search(links)
  zones = zoning.list(labels)
  draft = @adopt(traffic.propose(links))
  directions = within_zones.search(draft, labels, zones.map(zone => zone[0]))
  SitePlan { directions, zones }
}

// Fixes each proposed direction that has a way back in the proposal, which can't lose a route.
fn Graph.adopt(self, proposal: [Arc]) -> Graph {
  proposed = @with_edges(proposal.map(arc => Edge.fixed(arc.from, arc.to)))
  labels = zoning.search(Links.new(proposed))
  var edges = copy @edges
  for index, edge in proposed.edges {
    if labels[edge.from] == labels[edge.to] { edges[index] = edge }
  }

  @with_edges(edges)
}

// The same nodes, with other edges.
internal fn Graph.with_edges(self, take edges: List<Edge>) -> Graph {
  Graph { node_count: @node_count, edges }
}
