// The third goal: a plan for any site, which loses no route. It's made in three steps.
//
// 1. A traffic simulation gives a *proposal*: a direction for every edge, chosen for short trips.
//    It may lose routes.
// 2. The *draft* is the graph with each proposed direction fixed, if the proposal has a way back
//    for it. The other edges are left as they were, so the draft has all of today's routes.
// 3. A search within the zones directs the edges that are still free, and leaves two-way those that
//    have to be. That's the *plan*.
//
// So a poor proposal can make trips long, but can't break any of the plan's rules.
part of orient

import ./search/site_plan/traffic
import ./search/site_plan/within_zones
import ./search/site_plan/zones { Zones }
import ./search/site_plan/zoning

// What a site plan does with an edge.
pub type Direction = one_way(Arc) | two_way

// `directions` has one for each edge, in the order of the edges. Two nodes share a zone just when
// each can reach the other. A zone's nodes are in rising order, and the zones are in the order of
// their lowest nodes.
pub data SitePlan { directions: List<Direction>, zones: List<List<Int>> }

// Makes every edge one-way that can be, without losing a route. Trips are kept short, but aren't
// the shortest possible.
pub fn Graph.plan_site(self) -> SitePlan uses nothing {
  claim @allows(result.directions) and @keeps_routes(result.directions)
  claim every edge, direction in result.directions {
    (direction is :two_way) == @needs_both_ways(edge)
  }

  claim @are_zones(result.zones)

  // So the plan shows whether `keep_reachable` would refuse the graph.
  claim @is_hopeless() == (result.directions.has(:two_way) or result.zones.size > 1)
  claim never panics
  claim terminates

  links = Links.new(self)
  zones = Zones.new(links)
  proposal = traffic.propose(links)
  draft = @adopt(proposal)
  directions = @complete(draft, zones)
  proof plan_shows_any_obstacle(self, directions, zones.members)
  SitePlan { directions, zones: zones.into_members() }
}

// Fixes each proposed direction that has a way back in the proposal, which can't lose a route.
fn Graph.adopt(self, proposal: [Arc]) -> Graph {
  proved require @is_orientation(proposal)
  claim result.is_draft_of(self)

  proposed = @with_edges(proposal.map(arc => Edge.fixed(arc.from, arc.to)))

  // An arc has a way back if its ends share a zone. Labels tell that, and cost less than `Zones`.
  labels = zoning.search(Links.new(proposed))
  var edges = copy @edges
  for index, edge in proposed.edges {
    if labels[edge.from] == labels[edge.to] { edges[index] = edge }
  }

  draft = @with_edges(edges)
  proof adopting_loses_nothing(self, proposed, labels, draft)
  draft
}

// Gives a direction to each edge that the draft left free, unless it has to stay two-way.
fn Graph.complete(self, draft: Graph, zones: Zones) -> List<Direction> {
  proved require draft.is_draft_of(self), zones.are_of(self)
  claim @allows(result) and @keeps_routes(result)
  claim every edge, direction in result { (direction is :two_way) == @needs_both_ways(edge) }
  claim never panics
  claim terminates

  // The draft has lost no route, so it has the same zones.
  directions = within_zones.search(draft, zones)
  proof draft_plan_will_do(self, draft, zones.labels, directions)
  directions
}

// The same nodes, with other edges.
internal fn Graph.with_edges(self, take edges: List<Edge>) -> Graph {
  proved require every edge in edges { @has_node(edge.from) and @has_node(edge.to) }
  claim result.node_count == @node_count and result.edges == old edges

  Graph { node_count: @node_count, edges }
}

// The arcs that people can walk along, if the edge is given that direction.
pub spec fn Edge.arcs(self, direction: Direction) -> [Arc] {
  match direction {
    :one_way(arc) => [arc]
    :two_way => [Arc { from: @from, to: @to }, Arc { from: @to, to: @from }]
  }
}

// The same, for all the edges.
pub spec fn Graph.arcs(self, directions: [Direction]) -> [Arc] {
  opaque

  require directions.size == @edges.size

  range_list(0, @edges.size).flat_map(index => @edges[index].arcs(directions[index]))
}

// The graph as it was given, in which every free edge is two-way.
pub spec fn Graph.today(self) -> [Direction] {
  @edges.map(edge => {
    if edge.is_fixed {
      Direction.one_way(Arc { from: edge.from, to: edge.to })
    } else {
      Direction.two_way
    }
  })
}

// Whether there's a route today.
pub spec fn Graph.can_reach(self, from: Int, to: Int) -> Bool {
  opaque
  has_route(@arcs(@today()), from, to)
}

// Whether each edge has one of its own directions, or is free and stays two-way.
pub spec fn Graph.allows(self, directions: [Direction]) -> Bool {
  directions.size == @edges.size and every index, edge in @edges {
    match directions[index] {
      :one_way(arc) => edge.allows(arc)
      :two_way => not edge.is_fixed
    }
  }
}

// Whether there's a route under those directions wherever there's one today.
pub spec fn Graph.keeps_routes(self, directions: [Direction]) -> Bool {
  directions.size == @edges.size and every from in 0..@node_count {
    every to in 0..@node_count {
      if @can_reach(from, to) { has_route(@arcs(directions), from, to) }
    }
  }
}

// Whether each direction of the edge would lose a route, even with all the others left as they are.
pub spec fn Graph.needs_both_ways(self, index: Int) -> Bool {
  opaque

  0 <= index < @edges.size and every arc: Arc {
    if @edges[index].allows(arc) {
      not @keeps_routes(@today().with_item_at(index, :one_way(arc)))
    }
  }
}

// Whether each node is in exactly one zone, along with just the nodes that it can get to and back
// from, and all are in order.
pub spec fn Graph.are_zones(self, zones: [List<Int>]) -> Bool {
  (every zone in zones { @is_node_set(zone) })
    and (every later in 0..zones.size {
      every earlier in 0..later {
        zones[earlier][0] < zones[later][0]
          and every node in zones[earlier] { not zones[later].has(node) }
      }
    })
    and (every node in 0..@node_count {
      any zone in zones { zone.has(node) }
    })
    and every zone in zones {
      every node in zone {
        every other in 0..@node_count {
          zone.has(other) == (@can_reach(node, other) and @can_reach(other, node))
        }
      }
    }
}
