// Measures a site's trips, today and in its plan.
import orient { Edge, Graph, SitePlan }
import ./graphs { graph_of }

// The site after the plan has been carried out.
pub fn carried_out(graph: Graph, plan: SitePlan) -> Graph {
  graph_of(List.filled_by(graph.edges.size, index => match plan.directions[index] {
    :one_way(arc) => Edge.fixed(arc.from, arc.to)
    :two_way => graph.edges[index]
  }))
}

pub data Trips { count: Int = 0, total: Int = 0, longest: Int = 0 }

pub fn Trips.mean(self) -> F64 { F64(@total) / F64(@count) }

// Measures the trips from every node, or with a larger step, from a sample of them.
pub fn trips(graph: Graph, step: Int = 1) -> Trips {
  var exits = List.filled(graph.node_count, List<Int>())
  for edge in graph.edges {
    exits[edge.from].push(edge.to)
    if not edge.is_fixed { exits[edge.to].push(edge.from) }
  }

  var all = Trips {}
  for start in 0..graph.node_count by step {
    var is_reached = List.filled(graph.node_count, false), queue = Deque<(Int, Int)>()
    is_reached[start] = true
    queue.push_back((start, 0))
    while queue.pop_front() is some((node, length)) {
      all.count += Int(node != start)
      all.total += length
      all.longest = max(all.longest, length)
      for next in exits[node] {
        if is_reached[next] { continue }
        is_reached[next] = true
        queue.push_back((next, length + 1))
      }
    }
  }

  all
}

// How many times longer the trips are in the plan than today.
pub data Growth { mean: F64, longest: F64 }

pub fn growth(graph: Graph, step: Int = 1) -> Growth {
  today = trips(graph, step)
  planned = trips(carried_out(graph, graph.plan_site()), step)
  if planned.count != today.count { panic("the plan lost a route") }
  Growth { mean: planned.mean() / today.mean(), longest: F64(planned.longest) / F64(today.longest) }
}

// The same, for the trips from about 50 nodes. They're at different places in each floor or hall.
pub fn sampled_growth(graph: Graph) -> Growth {
  var step = graph.node_count.ceil_div(50)
  while step.gcd(graph.node_count) > 1 { step += 1 }
  growth(graph, step)
}
