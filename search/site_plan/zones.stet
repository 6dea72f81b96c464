// A site's zones. Two nodes share a zone just when each can reach the other.

import ../../orient { Edge, Graph, are_listed, labels_give_zones }
import ../links { Links }
import ./zoning

pub type Zones {
  pub readonly count: Size,
  // The label of each node's zone, which is a number below `count`.
  pub readonly labels: List<Int>,
  // Each zone's nodes, in a site plan's order, which isn't the order of the labels.
  pub readonly members: List<List<Int>>,
}
  claim every label in @labels { 0 <= label < @count }
  claim are_listed(@labels, @members, @labels.size)

pub fn Zones.new(links: Links) -> Zones {
  claim result.are_of(links.graph) and links.graph.are_zones(result.members)
  claim never panics
  claim terminates

  labels = zoning.search(links)
  members = list(labels)
  proof labels_give_zones(links.graph, labels, members)
  count = if labels.max() is some(highest) { highest + 1 } else { 0 }
  Zones { count, labels, members }
}

// Whether these are that graph's zones.
pub spec fn Zones.are_of(self, graph: Graph) -> Bool { graph.is_zoned_by(@labels) }

// Whether both ends of the edge are in one zone.
pub fn Zones.is_inner(self, edge: Edge) -> Bool {
  proved require 0 <= edge.from < @labels.size, 0 <= edge.to < @labels.size

  @labels[edge.from] == @labels[edge.to]
}

// The edges within zones. Each of the others becomes a loop, so that these keep their positions.
pub fn Zones.inner_edges(self, graph: Graph) -> List<Edge> {
  proved require @are_of(graph)

  graph.edges.map(edge => if @is_inner(edge) { edge } else { Edge.fixed(edge.from, edge.from) })
}

// Returns `members` without copying it, since a site may have millions of zones.
pub fn Zones.into_members(take self) -> List<List<Int>> { take @members }

// Lists the nodes that have each label in rising order, with the lists in order of their lowest.
fn list(labels: [Int]) -> List<List<Int>> {
  proved require every label in labels { 0 <= label < labels.size }
  claim are_listed(labels, result, labels.size)
  claim never panics

  var zones = List<List<Int>>()

  // Where each label's nodes are in `zones`.
  var positions: List<Int?> = List.filled(labels.size, none)
  for node, label in labels {
    invariant every at, zone in zones { positions[labels[zone[0]]] == at }
    invariant every known, position in positions {
      if position is some(at) { 0 <= at < zones.size and labels[zones[at][0]] == known }
    }

    if positions[label] is some(at) {
      zones[at].push(node)
    } else {
      positions[label] = zones.size
      zones.push([node])
    }
  }

  zones
}
