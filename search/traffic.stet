// Proposes directions that keep trips short, by letting traffic sort itself into lanes.
//
// In each round, people travel from one random place and toward another, by the cheapest routes.
// Going against an edge's recent traffic costs a toll, which grows from round to round. At first
// it only settles ties, so long lanes form side by side in opposite directions. By the end it's
// worth a long detour, so the traffic on nearly every edge goes one way.
//
// The proposal may lose routes, so it's only advice.

import random
import ../orient { Arc, Edge, Graph }
import ./cheapest { Hop }
import ./compact
import ./links { Links }

// These were tuned on grids, towns, ladders, wheels and random graphs. Twice the rounds would take
// twice as long, and shorten a grid's trips by about 1%. The top toll ends up at about 30.
const rounds = 64
const first_top_toll = 0.5
const toll_growth = 1.067
const share_remembered = 0.75

// An edge's recent traffic. `net` is how much more of it went as the edge is written than against.
// `total` starts above 0, so that it can be divided by.
type Flow { net: F64 = 0.0, total: F64 = 1.0 }

pub fn propose(links: Links) -> List<Arc> {
  claim links.graph.is_orientation(result)
  claim never panics
  claim terminates

  site = compact.renumber(links)
  var arcs = links.graph.as_written()
  for index, flow in simulate(site.graph) {
    origin = site.origins[index]
    edge = links.graph.edges[origin]
    if not edge.is_fixed and flow.net < 0.0 { arcs[origin] = Arc { from: edge.to, to: edge.from } }
  }

  arcs
}

// Returns each edge's traffic after the last round.
fn simulate(graph: Graph) -> List<Flow> {
  claim result.size == graph.edges.size
  claim never panics
  claim terminates

  links = Links.new(graph)

  // A trip toward a node is a trip from it in the mirror image.
  mirror = graph.with_edges(graph.edges.map(edge => Edge { ..edge, from: edge.to, to: edge.from }))
  mirror_links = Links.new(mirror)

  // The seed is fixed, so that the same graph always gets the same plan.
  var rng = random.new(0)
  var flows = List.filled(graph.edges.size, Flow {}), top_toll = first_top_toll
  for _ in 0..rounds {
    tolls = flows.map(flow => top_toll * flow.net / flow.total)
    for edit flow in flows {
      flow.net *= share_remembered
      flow.total *= share_remembered
    }

    add_trips(edit flows, links, tolls, edit rng)
    add_trips(edit flows, mirror_links, tolls, edit rng)
    top_toll *= toll_growth
  }

  flows
}

// Sends people out from a random node, and from others until the whole graph is covered.
fn add_trips(edit flows: [Flow], links: Links, tolls: [F64], edit rng: random.Rng) {
  proved require flows.size == links.graph.edges.size, tolls.size == flows.size
  claim never panics

  graph = links.graph
  var roots = List.filled_by(graph.node_count, node => node)
  rng.shuffle(edit roots)

  // How many people get to each node, or pass through it.
  var arrivals = List.filled(graph.node_count, 0.0)
  for hop in reverse cheapest.search(links, tolls, roots) {
    // If every node had a visitor, a quiet edge's trips in and out would cancel in every round, and
    // it would never lean either way.
    people = arrivals[hop.to] + F64(rng.below(2))
    arrivals[hop.from] += people
    flows[hop.edge].total += people
    flows[hop.edge].net += if graph.edges[hop.edge].from == hop.from { people } else { -people }
  }
}
