// Finds the zones, whose nodes can all reach each other, by Gabow's path-based search.
//
// A node is *open* from when the search first sees it until its zone is known. The open nodes form
// a chain of *groups*. Within a group everyone can get everywhere, and each group leads to the
// next. An exit back to an earlier group merges all those from there on. When the last group has no
// exit left to try, it's a zone.

import ../orient { Arc }
import ./links { Links }

const unseen = -1
const unlabeled = -1

type Zoning {
  links: read Links,
  open: List<Int> = [],
  // Where each node is in `open`, or was.
  places: List<Int>,
  // Where each group starts in `open`.
  starts: List<Int> = [],
  // The open nodes' exits that haven't been tried, with the latest node's last.
  untried: List<Arc> = [],
  labels: List<Int>,
  zone_count: Int = 0,
}

// Gives each node its zone's label. Nobody can get to a zone with a higher label than their own.
pub fn search(links: Links) -> List<Int> {
  node_count = links.graph.node_count
  var state = Zoning {
    links,
    places: List.filled(node_count, unseen),
    labels: List.filled(node_count, unlabeled),
  }

  for node in 0..node_count {
    if state.places[node] == unseen { state.explore(node) }
  }

  take state.labels
}

// Labels all that the root can reach.
fn Zoning.explore(edit self, root: Int) {
  @enter(root)
  while @starts.last() is some(start) {
    if @untried.last() is some(exit) and @places[exit.from] >= start {
      @try_exit()
    } else {
      @close_group()
    }
  }
}

// Opens the node, in a group of its own.
fn Zoning.enter(edit self, node: Int) {
  @places[node] = @open.size
  @starts.push(@open.size)
  @open.push(node)
  @untried.append(@links.exits(node).map(link => Arc { from: node, to: link.neighbor }))
}

fn Zoning.try_exit(edit self) {
  exit = @untried.last() else never

  // An exit to a new node is tried again when the search comes back.
  if @places[exit.to] == unseen { return @enter(exit.to) }
  if @labels[exit.to] == unlabeled { drop_above(edit @starts, @places[exit.to]) }
  _ = @untried.pop()
}

fn drop_above(edit starts: List<Int>, place: Int) {
  while starts.last() is some(start) and start > place { _ = starts.pop() }
}

// Makes the last group a zone.
fn Zoning.close_group(edit self) {
  start = @starts.pop() else never
  for node in @open[start..] { @labels[node] = @zone_count }
  @open.truncate(start)
  @zone_count += 1
}

// Lists the nodes that have each label in rising order, with the lists in order of their lowest.
pub fn list(labels: [Int]) -> List<List<Int>> {
  var zones = List<List<Int>>()

  // Where each label's nodes are in `zones`.
  var positions: List<Int?> = List.filled(labels.size, none)
  for node, label in labels {
    if positions[label] is some(at) {
      zones[at].push(node)
    } else {
      positions[label] = zones.size
      zones.push([node])
    }
  }

  zones
}
