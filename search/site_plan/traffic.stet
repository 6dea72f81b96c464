// Proposes directions that keep trips short, by letting traffic sort itself into lanes.
//
// 1. The site is renumbered (compact.stet), so that unused or scattered numbers don't slow it down.
// 2. In each round, people travel from a few places and back to them, by the cheapest routes
//    (network.stet). Going against an edge's recent traffic costs a toll, whose rate grows from
//    round to round (tuning.stet). At first it only settles ties, so long lanes form side by side
//    in opposite directions. By the end it's worth a long detour, so the traffic on nearly every
//    edge goes one way.
// 3. Some of those rounds are *local*: everyone stays in their own zone. People who pass through a
//    zone can't come back, so by themselves they'd point all its edges toward its exit.
// 4. A whole zone is then turned around, if that suits those who pass through it (turning.stet).
//
// Each free edge is proposed the way that most of its traffic goes. That may lose routes, so it's
// only advice.

part network, tuning, turning

import random
import ../../orient { Arc, Edge, Graph }
import ./cheapest { Toll }
import ./compact
import ../links { Links }
import ./zones { Zones }

// How many people have lately gone the way that an edge is written, and how many the other way.
type Flow { along: F64 = 0.0, against: F64 = 0.0 }

fn Flow.toll(self, rate: F64) -> Toll {
  Toll { along: rate * hindrance(@along, @against), against: rate * hindrance(@against, @along) }
}

pub fn propose(links: Links) -> List<Arc> {
  claim links.graph.is_orientation(result)
  claim never panics
  claim terminates

  site = compact.renumber(links)
  var arcs = links.graph.as_written()
  for index, flow in simulate(site.graph) {
    origin = site.origins[index]
    edge = links.graph.edges[origin]
    if not edge.is_fixed and flow.against > flow.along {
      arcs[origin] = Arc { from: edge.to, to: edge.from }
    }
  }

  arcs
}

// Returns each edge's traffic, once it has settled.
fn simulate(graph: Graph) -> List<Flow> {
  claim result.size == graph.edges.size
  claim never panics
  claim terminates

  if graph.edges.is_empty() { return [] }
  whole = Network.new(graph, mirrored(graph))
  zones = Zones.new(whole.links)
  var flows = form_lanes(whole, zones)
  whole.turn_zones(edit flows, zones)
  flows
}

// Runs the rounds, and returns each edge's traffic after the last.
fn form_lanes(whole: Network, zones: Zones) -> List<Flow> {
  proved require not whole.links.graph.edges.is_empty(), zones.are_of(whole.links.graph)
  claim result.size == whole.links.graph.edges.size
  claim never panics

  graph = whole.links.graph
  inner = graph.with_edges(zones.inner_edges(graph))
  local = Network.new(inner, mirrored(inner))

  // The seed is fixed, so that the same graph always gets the same plan.
  var rng = random.new(0)
  var flows = List.filled(graph.edges.size, Flow {})
  for round in schedule(graph) {
    tolls = flows.map(flow => flow.toll(round.rate))
    for edit flow in flows {
      flow.along *= share_remembered
      flow.against *= share_remembered
    }

    network = if round.is_local { local } else { whole }
    roots = pick_roots(graph, zones, edit rng)
    network.add_round_trips(edit flows, tolls, roots, edit rng)
  }

  flows
}
