// Finds the zones, whose nodes can all reach each other, by Gabow's path-based search.
//
// A node is *open* from when the search first sees it until its zone is known. The open nodes form
// a chain of *groups*. Within a group everyone can get everywhere, and each group leads to the
// next. An exit back to an earlier group merges all those from there on. When the last group has no
// exit left to try, it's a zone.

part proofs/zoning

import ../../orient { Arc, has_arc, is_rising, reaches_itself, reaches_neighbor, reaches_via }
import ../links { Links, has_link }

const unseen = -1
const unlabeled = -1

type Zoning {
  links: read Links,
  open: List<Int> = [],
  // Where each node is in `open`, or was.
  places: List<Int>,
  // Where each group starts in `open`.
  starts: List<Int> = [],
  // The open nodes' exits that haven't been tried, with the latest node's last.
  untried: List<Arc> = [],
  labels: List<Int>,
  zone_count: Int = 0,
}

// Gives each node its zone's label. Nobody can get to a zone with a higher label than their own.
pub fn search(links: Links) -> List<Int> {
  claim links.graph.is_zoned_by(result)
  claim never panics
  claim terminates

  node_count = links.graph.node_count
  var state = Zoning {
    links,
    places: List.filled(node_count, unseen),
    labels: List.filled(node_count, unlabeled),
  }

  for node in 0..node_count {
    if state.places[node] == unseen { state.explore(node) }
  }

  proof all_labels_are_right(state)
  take state.labels
}

// Labels all that the root can reach.
fn Zoning.explore(edit self, root: Int) {
  proved require @is_sound(), @open.is_empty(), @places.get(root) == unseen
  claim @follows(old self) and @is_seen(root) and @open.is_empty()
  claim terminates

  @enter(root)
  while @starts.last() is some(start) {
    invariant @follows(old self) and @is_seen(root)
    decreases (@unseen_count(), @untried.size + @starts.size)

    if @untried.last() is some(exit) and @places[exit.from] >= start {
      @try_exit()
    } else {
      @close_group()
    }
  }
}

// Opens the node, in a group of its own.
fn Zoning.enter(edit self, node: Int) {
  proved require @is_sound(), @places.get(node) == unseen
  proved require every from in @open { @links.graph.can_reach(from, node) }
  claim @follows(old self) and @is_seen(node) and @unseen_count() < (old self).unseen_count()

  @places[node] = @open.size
  @starts.push(@open.size)
  @open.push(node)
  @untried.append(@links.exits(node).map(link => Arc { from: node, to: link.neighbor }))
  proof sound_after_entering(old self, self, node)
}

fn Zoning.try_exit(edit self) {
  proved require @is_sound(), @has_exit_to_try()
  claim @follows(old self) and @has_less_to_do_than(old self)

  exit = @untried.last() else never
  proof all_reach_the_exit(self, exit)

  // An exit to a new node is tried again when the search comes back.
  if @places[exit.to] == unseen { return @enter(exit.to) }
  if @labels[exit.to] == unlabeled { drop_above(edit @starts, @places[exit.to]) }
  _ = @untried.pop()
  proof sound_after_exit(old self, self, exit)
}

fn drop_above(edit starts: List<Int>, place: Int) {
  claim is_cut_at(old starts, starts, place)

  while starts.last() is some(start) and start > place {
    decreases starts.size

    _ = starts.pop()
  }
}

// Makes the last group a zone.
fn Zoning.close_group(edit self) {
  proved require @is_sound(), not @starts.is_empty(), not @has_exit_to_try()
  claim @follows(old self) and @has_less_to_do_than(old self)

  start = @starts.pop() else never
  for place in start..@open.size {
    invariant every node, label in @labels {
      label
        == if (old self).is_open(node) and start <= @places[node] < place {
          @zone_count
        } else {
          (old @labels)[node]
        }
    }

    @labels[@open[place]] = @zone_count
  }

  @open.truncate(start)
  @zone_count += 1
  proof sound_after_closing(old self, self, start)
}
