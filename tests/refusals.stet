// Turns a call's refusal into a value.
import orient { Graph, Obstacle, Overload }

pub fn obstacle_of(graph: Graph) -> Obstacle? {
  _ = graph.keep_reachable() catch obstacle { return obstacle }
  none
}

pub fn can_keep_reachable(graph: Graph) -> Bool { obstacle_of(graph) is none }

pub fn overload_of(graph: Graph, limit: Size) -> Overload? {
  _ = graph.spread_load_within(limit) catch overload { return overload }
  none
}
