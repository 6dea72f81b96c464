// Proposes directions that keep trips short, by letting traffic sort itself into lanes.
//
// In each round, people travel from one place and back to it, by the cheapest routes. Going against
// an edge's recent traffic costs a toll, whose rate grows from round to round. At first it only
// settles ties, so long lanes form side by side in opposite directions. By the end it's worth a
// long detour, so the traffic on nearly every edge goes one way.
//
// The proposal may lose routes, so it's only advice.

part tuning, turning

import random
import ../orient { Arc, Edge, Graph }
import ./cheapest { Toll }
import ./compact
import ./links { Links }
import ./within_zones
import ./zoning

// How many people have lately gone the way that an edge is written, and how many the other way.
type Flow { along: F64 = 0.0, against: F64 = 0.0 }

// The edges that people may use. A trip toward a node is a trip from it in the mirror image.
type Network { links: Links, mirror: Links }
  claim @mirror.graph.node_count == @links.graph.node_count
  claim @mirror.graph.edges.size == @links.graph.edges.size

pub fn propose(links: Links) -> List<Arc> {
  claim links.graph.is_orientation(result)
  claim never panics
  claim terminates

  site = compact.renumber(links)
  var arcs = links.graph.as_written()
  for index, flow in simulate(site.graph) {
    origin = site.origins[index]
    edge = links.graph.edges[origin]
    if not edge.is_fixed and flow.against > flow.along {
      arcs[origin] = Arc { from: edge.to, to: edge.from }
    }
  }

  arcs
}

// Returns each edge's traffic after the last round.
fn simulate(graph: Graph) -> List<Flow> {
  claim result.size == graph.edges.size
  claim never panics
  claim terminates

  if graph.edges.is_empty() { return [] }
  mirror = mirrored(graph)
  whole = Network { links: Links.new(graph), mirror: Links.new(mirror) }
  labels = zoning.search(whole.links)
  zones = zoning.list(labels)
  inner = graph.with_edges(within_zones.inner_edges(graph, labels))
  inner_mirror = mirrored(inner)
  local = Network { links: Links.new(inner), mirror: Links.new(inner_mirror) }

  // The seed is fixed, so that the same graph always gets the same plan.
  var rng = random.new(0)
  var flows = List.filled(graph.edges.size, Flow {})
  for round in schedule(graph) {
    tolls = flows.map(flow => flow.toll(round.rate))
    for edit flow in flows {
      flow.along *= share_remembered
      flow.against *= share_remembered
    }

    network = if round.is_local { local } else { whole }
    roots = pick_roots(graph.node_count, zones, edit rng)
    network.add_round_trips(edit flows, tolls, roots, edit rng)
  }

  if zones.size > 1 { whole.turn_zones(edit flows, labels, zones) }
  flows
}

fn mirrored(graph: Graph) -> Graph {
  graph.with_edges(graph.edges.map(edge => Edge { ..edge, from: edge.to, to: edge.from }))
}

fn Flow.toll(self, rate: F64) -> Toll {
  Toll { along: rate * hindrance(@along, @against), against: rate * hindrance(@against, @along) }
}

// Where a round's trips start and end. After the first, there's one in each zone, for the nodes
// that the earlier ones don't reach. They're random, since a pattern can keep missing a floor.
fn pick_roots(node_count: Int, zones: [List<Int>], edit rng: random.Rng) -> List<Int> {
  proved require can_pick_from(node_count, zones)
  claim every root in result { 0 <= root < node_count }

  var roots: List<Int> = [rng.below(node_count)]
  for zone in zones { roots.push(zone[rng.below(zone.size)]) }
  roots
}

spec fn can_pick_from(node_count: Int, zones: [List<Int>]) -> Bool {
  node_count > 0 and every zone in zones {
    zone.size > 0 and every node in zone { 0 <= node < node_count }
  }
}

fn Network.add_round_trips(
  self,
  edit flows: [Flow],
  tolls: [Toll],
  roots: [Int],
  edit rng: random.Rng,
) {
  proved require flows.size == @links.graph.edges.size, tolls.size == flows.size
  proved require every root in roots { @links.graph.has_node(root) }

  add_trips(edit flows, @links, tolls, roots, edit rng)
  add_trips(edit flows, @mirror, tolls, roots, edit rng)
}

// Sends people out from each root in turn, to the nodes that are left.
fn add_trips(edit flows: [Flow], links: Links, tolls: [Toll], roots: [Int], edit rng: random.Rng) {
  proved require flows.size == links.graph.edges.size, tolls.size == flows.size
  proved require every root in roots { links.graph.has_node(root) }
  claim never panics

  graph = links.graph

  // How many people get to each node, or pass through it.
  var arrivals = List.filled(graph.node_count, 0.0)
  for hop in reverse cheapest.search(links, tolls, roots) {
    // If every node had a visitor, a quiet edge's trips in and out would cancel in every round, and
    // it would never lean either way.
    people = arrivals[hop.to] + F64(rng.below(2))
    arrivals[hop.from] += people
    if graph.edges[hop.edge].from == hop.from {
      flows[hop.edge].along += people
    } else {
      flows[hop.edge].against += people
    }
  }
}
