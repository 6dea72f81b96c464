// Renumbers a graph that will be searched many times. Nodes without an edge are left out. Nearby
// nodes and edges get nearby numbers, so a search seldom has to wait for memory.

import ../../orient { Edge, Graph }
import ../links { Links }

// Each edge is written the same way round as before, and `origins` has the position that it had.
pub data Compact { graph: Graph, origins: List<Int> }

const unnumbered = -1

// `numbers` has each node's new number, which is its position in `nodes`.
type Numbering { numbers: List<Int>, nodes: List<Int> = [] }

pub fn renumber(links: Links) -> Compact {
  claim result.origins.size == result.graph.edges.size
  claim every origin in result.origins { 0 <= origin < links.graph.edges.size }
  claim never panics
  claim terminates

  graph = links.graph
  var numbering = Numbering { numbers: List.filled(graph.node_count, unnumbered) }
  for index, edge in graph.edges {
    invariant numbering.is_sound(graph)
    invariant every done in graph.edges[..index] {
      numbering.numbers[done.from] != unnumbered and numbering.numbers[done.to] != unnumbered
    }

    numbering.spread_from(edge, links)
  }

  numbers = numbering.numbers
  var by_start =
    List.filled_by(graph.edges.size, index => (numbers[graph.edges[index].from], index))
  by_start.sort()
  origins = by_start.map(((_, index)) => index)
  edges = origins.map(origin => {
    edge = graph.edges[origin]
    Edge { ..edge, from: numbers[edge.from], to: numbers[edge.to] }
  })

  Compact { graph: Graph.new(numbering.nodes.size, edges) catch _ { never }, origins }
}

// Numbers the edge's ends, and then the new nodes that they lead to, nearest first.
fn Numbering.spread_from(edit self, edge: Edge, links: Links) {
  proved require @is_sound(links.graph)
  proved require links.graph.has_node(edge.from), links.graph.has_node(edge.to)
  claim @is_sound(links.graph) and @extends(old self)
  claim @numbers[edge.from] != unnumbered and @numbers[edge.to] != unnumbered
  claim terminates

  var next = @nodes.size
  @add(edge.from)
  @add(edge.to)
  while next < @nodes.size {
    invariant @is_sound(links.graph) and @extends(old self)
    invariant @numbers[edge.from] != unnumbered and @numbers[edge.to] != unnumbered
    decreases @numbers.size - next

    for link in links.exits(@nodes[next]) { @add(link.neighbor) }
    next += 1
  }
}

fn Numbering.add(edit self, node: Int) {
  if @numbers[node] != unnumbered { return }
  @numbers[node] = @nodes.size
  @nodes.push(node)
}

spec fn Numbering.is_sound(self, graph: Graph) -> Bool {
  @numbers.size == graph.node_count
    and @nodes.size == @numbers.count(number => number != unnumbered)
    and (every node in @nodes { graph.has_node(node) })
    and every number in @numbers { unnumbered <= number < @nodes.size }
}

spec fn Numbering.extends(self, earlier: Numbering) -> Bool {
  @numbers.size == earlier.numbers.size
    and every node, number in earlier.numbers { number == unnumbered or @numbers[node] == number }
}
