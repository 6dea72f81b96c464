// Turns whole zones around. That makes no difference to the mean trip within a zone, so its own
// traffic settles either way by chance. But in a ring, say, one way leads straight from the
// entrance to the exit, and the other sends everyone who passes through all the way round.
part of traffic

// Turns each zone that has no fixed edge, if its trips are clearly cheaper that way.
fn Network.turn_zones(self, edit flows: [Flow], zones: Zones) {
  proved require flows.size == @links.graph.edges.size > 0, zones.are_of(@links.graph)
  claim never panics

  // With just one zone, nobody passes through.
  if zones.count == 1 { return }

  costs = @costs_by_zone(flows, zones)
  turned_costs = @costs_by_zone(flows.map(flow => flow.turned()), zones)
  var should_turn =
    List.filled_by(zones.count, label => turned_costs[label] * least_gain < costs[label])
  for edge in @links.graph.edges {
    if edge.is_fixed and edge.from != edge.to and zones.is_inner(edge) {
      should_turn[zones.labels[edge.from]] = false
    }
  }

  for index, edge in @links.graph.edges {
    if not edge.is_fixed and should_turn[zones.labels[edge.from]] {
      flows[index] = flows[index].turned()
    }
  }
}

// What some trips across the site would cost in each zone, by its label. They're the same trips on
// every call.
fn Network.costs_by_zone(self, flows: [Flow], zones: Zones) -> List<F64> {
  proved require flows.size == @links.graph.edges.size > 0, zones.are_of(@links.graph)
  claim result.size == zones.count
  claim never panics

  tolls = flows.map(flow => flow.toll(last_rate))
  var costs = List.filled(zones.count, 0.0), rng = random.new(0)
  for _ in 0..trial_rounds {
    roots = pick_roots(@links.graph, zones, edit rng)
    var trips = List.filled(flows.size, Flow {})
    @add_round_trips(edit trips, tolls, roots, edit rng)
    for index, edge in @links.graph.edges {
      label = zones.labels[edge.from]

      // Where the trips start, the cost would only show which way suits that one node.
      if edge.is_fixed or label == zones.labels[roots[0]] { continue }
      costs[label] += trips[index].cost(tolls[index])
    }
  }

  costs
}

// What all those people pay to cross the edge.
fn Flow.cost(self, toll: Toll) -> F64 {
  @along * cheapest.cost_after_edge(0.0, toll.along)
    + @against * cheapest.cost_after_edge(0.0, toll.against)
}

fn Flow.turned(self) -> Flow { Flow { along: @against, against: @along } }
