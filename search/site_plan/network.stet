// Sends people on one round's trips, and counts them on each edge.
part of traffic

// The edges that people may use. A trip toward a node is a trip from it in the mirror image.
type Network { links: Links, mirror: Links }
  claim @mirror.graph.node_count == @links.graph.node_count
  claim @mirror.graph.edges.size == @links.graph.edges.size

// A network only borrows its graphs, so it's the caller that makes `mirrored(graph)`.
fn Network.new(graph: Graph, mirror: Graph) -> Network {
  proved require mirror.node_count == graph.node_count, mirror.edges.size == graph.edges.size
  claim result.links.graph == graph

  Network { links: Links.new(graph), mirror: Links.new(mirror) }
}

fn mirrored(graph: Graph) -> Graph {
  graph.with_edges(graph.edges.map(edge => Edge { ..edge, from: edge.to, to: edge.from }))
}

// Where a round's trips start and end. After the first, there's one in each zone, for the nodes
// that the earlier ones don't reach. They're random, since a pattern can keep missing a floor.
fn pick_roots(graph: Graph, zones: Zones, edit rng: random.Rng) -> List<Int> {
  proved require graph.node_count > 0, zones.are_of(graph)
  claim result.size > 0 and every root in result { graph.has_node(root) }

  var roots: List<Int> = [rng.below(graph.node_count)]
  for zone in zones.members { roots.push(zone[rng.below(zone.size)]) }
  roots
}

fn Network.add_round_trips(
  self,
  edit flows: [Flow],
  tolls: [Toll],
  roots: [Int],
  edit rng: random.Rng,
) {
  proved require flows.size == @links.graph.edges.size, tolls.size == flows.size
  proved require every root in roots { @links.graph.has_node(root) }

  add_trips(edit flows, @links, tolls, roots, edit rng)
  add_trips(edit flows, @mirror, tolls, roots, edit rng)
}

// Sends people out from each root in turn, to the nodes that are left.
fn add_trips(edit flows: [Flow], links: Links, tolls: [Toll], roots: [Int], edit rng: random.Rng) {
  proved require flows.size == links.graph.edges.size, tolls.size == flows.size
  proved require every root in roots { links.graph.has_node(root) }
  claim never panics

  graph = links.graph

  // How many people get to each node, or pass through it.
  var arrivals = List.filled(graph.node_count, 0.0)
  for hop in reverse cheapest.search(links, tolls, roots) {
    // If every node had a visitor, a quiet edge's trips in and out would cancel in every round, and
    // it would never lean either way.
    people = arrivals[hop.to] + F64(rng.below(2))
    arrivals[hop.from] += people
    if graph.edges[hop.edge].from == hop.from {
      flows[hop.edge].along += people
    } else {
      flows[hop.edge].against += people
    }
  }
}
