# orient
A Stet package that turns two-way links into one-way links. You pass a graph in which some directions may be fixed already, and pick a goal: everyone can still get everywhere, or the incoming edges are spread evenly. You get a direction for each edge, or the thing that stands in the way. A third goal, the site plan, never refuses: it keeps every route, keeps trips short, and leaves an edge two-way where it must.

## Start here
Add this folder to your project with `stet add PATH/TO/orient local/orient`. Nodes are numbered from 0, and an edge is known by its position in your list.

```stet
import local/orient { Edge, Graph }

fn main() {
  // Three rooms in a ring. The corridor from room 2 to room 1 is one-way already.
  rooms = Graph.new(3, [Edge.free(0, 1), Edge.fixed(2, 1), Edge.free(2, 0)])
  for arc in rooms.keep_reachable() { Console.print("{arc.from} -> {arc.to}") }

  // Four chores that person 0 or person 1 can do. Each goes to the one that its arc points to.
  chores = Graph.new(2, List.filled(4, Edge.free(0, 1)))
  Console.print("loads: {chores.spread_load().loads}")
  _ = chores.spread_load_within(1) catch overload { Console.print("{overload}") }
}
```
```text
1 -> 0
2 -> 1
0 -> 2
loads: [2, 2]
nodes 0, 1 must take 4 edges, but a limit of 1 each allows 2
```

## While some people are away
Keep the same graph, and name the nodes that are away. They get no chores, and the others share the load as evenly as that allows.

```stet
import local/orient { Edge, Graph }

fn main() {
  // Three people, and two chores for each pair of them.
  pairs: List<Edge> = [Edge.free(0, 1), Edge.free(1, 2), Edge.free(0, 2)]
  chores = Graph.new(3, pairs + pairs)
  Console.print("everyone here: {chores.spread_load().loads}")
  Console.print("1 away: {chores.spread_load_while_away([1]).loads}")
  _ = chores.spread_load_while_away([1, 2]) catch no_cover { Console.print("{no_cover}") }
}
```
```text
everyone here: [2, 2, 2]
1 away: [3, 0, 3]
edge 1 can only go to a node that's away
```

A chore that nobody who's here can take is refused: one whose parties are both away, or one that's fixed on someone who's away.

## Planning a site
A real site has dead ends and cut-off parts, which `keep_reachable` would refuse one at a time. `plan_site` takes any graph.

```stet
import local/orient { Edge, Graph }

fn main() {
  // A ring, a dead end to node 3, and a one-way exit from there.
  ring: List<Edge> = [Edge.fixed(0, 1), Edge.free(2, 1), Edge.free(0, 2)]
  plan = Graph.new(5, ring + [Edge.free(2, 3), Edge.fixed(3, 4)]).plan_site()
  for edge, direction in plan.directions {
    match direction {
      :one_way(arc) => Console.print("{arc.from} -> {arc.to}")
      :two_way => Console.print("edge {edge} stays two-way")
    }
  }

  Console.print("zones: {plan.zones}")
}
```
```text
0 -> 1
1 -> 2
2 -> 0
edge 3 stays two-way
3 -> 4
zones: [[0, 1, 2, 3], [4]]
```

*Today* means the graph as you gave it, where a free edge can be walked both ways. Two nodes share a *zone* just when each can reach the other today, so the zones show every cut-off part at once.

demo/main.stet is a longer program, which gives the nodes names and handles each refusal.

## Calls
| Call | Returns | Or fails with |
|-|-|-|
| `Graph.new(node_count, edges)` | A graph. `Edge.free(a, b)` may go either way, and `Edge.fixed(from, to)` never changes. | `NoSuchNode { edge, node }` |
| `graph.keep_reachable()` | An `Arc { from, to }` for each edge, in the same order, with a route from every node to every other. | An `Obstacle` |
| `graph.spread_load()` | `Spread { arcs, loads }`. A node's *load* is the number of arcs that point to it, free or fixed. The busiest node's is as low as it can be, then the next busiest's, and so on. | |
| `graph.spread_load_within(limit)` | The same spread, if no load is above the limit. | An `Overload` |
| `graph.spread_load_while_away(away)` | A `Spread` in which each node of the list `away` has a load of 0, and the others' loads are as even as that allows. | A `NoCover` |
| `graph.plan_site()` | `SitePlan { directions, zones }`, with a `Direction` for each edge, in the same order: `:one_way(arc)` or `:two_way`. | |

A refusal lists its nodes in rising order, and prints as a short message.
- `:bridge(Bridge { edge, side })` names a free edge that's the only link between the nodes of `side` and the rest.
- `:no_way_out(group)` names some of the nodes, but not all, that nobody could leave. Any edge between them and the rest is fixed to point in.
- `Overload { nodes, forced, limit }` names nodes that must take `forced` edges between them, which is more than `limit` each. Those are the edges with both ends among them, and the fixed edges that point in.
- `:no_such_node(number)` is a `NoCover` that names the first number in the away list that isn't a node.
- `:nobody_can_take(edge)` is a `NoCover` that names the first edge that could only point to an away node. It's fixed to point to one, or both its ends are away.

## What's proved
The searches themselves are proved, so none of these rules rests on a check at run time.

**Every graph gets an answer.** Each call ends, and none panics, as long as there's enough memory and the node count and limit are in range (see *Where the proofs stop*). The same graph always gets the same answer.

Directions
- Each edge gets exactly one direction, unless it's free and a site plan leaves it two-way. A fixed edge keeps its own.
- `Edge.free` and `Edge.fixed` make the edges that they say.
- `Graph.new` accepts just those lists of edges whose ends are all in the graph, and keeps them as they were. Otherwise it names the first edge with an end outside the graph, and that end.

Reachability
- After `keep_reachable`, there's a route from every node to every other.
- An obstacle is a real bridge or a real group with no way out, and then no choice of directions would have worked.
- A bridge's `side` is the one without node 0.
- If a fixed edge is the only link between some nodes and the rest, the graph is refused. The refusal names a group with no way out, or some other edge that's a bridge.

Loads
- A spread's `loads` are the true counts.
- No other directions are more even. The busiest node's load is as low as it can be, then the next busiest's, and so on. And whatever number you pick, the total by which loads go over it is as small as it can be.
- If the edges are that even as they're written, none is turned.
- A limit that's met doesn't change the spread, and no load is above it. A limit is refused only if no directions meet it.
- The nodes that a refusal names get at least `forced` edges under any directions, which is more than the limit allows them.
- Those nodes are a busiest node of `spread_load`'s answer, and just the nodes that it could pass load to by turning a path of free edges.

While some are away
- No edge points to a node that's away, so its load is 0. The `loads` are the true counts.
- Of all the directions that give those nodes nothing, none are more even, in the same sense as above.
- If the edges give those nodes nothing and are that even as they're written, none is turned.
- An empty list gives exactly `spread_load`'s answer. A list's order and repeats don't change the spread, or whether there is one.
- The call is refused just when the list has a number that isn't a node, or when every choice of directions gives an edge to a node that's away. It names the first such number, or if there's none, the first edge that nobody who's here can take.

Site plans
- Wherever there's a route from one node to another today, there's one in the plan.
- An edge stays two-way just when each of its directions would lose a route, even with all other edges left as they are today.
- Every node is in exactly one zone, with just the nodes that it can get to and back from today. A zone's nodes are in rising order, and the zones are in the order of their lowest nodes.
- `keep_reachable` succeeds just when the plan has no two-way edge and at most one zone.

The claims are on the six calls, in orient.stet, reachability.stet, loads.stet, away.stet and site_plan.stet. The reasons are in proofs/ and search/proofs/.

### Where the proofs stop
- They say that a call ends, but not how soon, or in how much memory. Memory grows with the node count as well as the edges, so limit a count that comes from outside.
- A node count has to be a `Size`, from 0 to 2^56, and a limit has to be a `Limit`, which is any Int from 0 up. Each is **checked at run time**, as it's passed, and any other number panics in the caller. Test one that comes from outside with `Size.of` or `Limit.of`.
- `stet add` still reports loops that may not terminate, since it doesn't read claims. Each is proved to end, which `stet prove deps` confirms. A program that calls the package can say `must terminate` and `must not panic`.

## What's only tested
- Which group is named when a fixed edge is the only link. If nothing else is in the way, it's the side that the edge points to.
- The length of a site plan's trips.
- The wording of messages.
- Speed.

The tests also compare the reachability and load calls with a trial of all possible directions, on every graph of three nodes and up to four edges and on small random ones. For `spread_load_while_away` it's up to three edges, with each choice of who's away. They compare site plans with a slow, plain account of the rules, on every graph of three nodes and up to three edges and on random ones. That would catch a claim which says the wrong thing.

## A site plan's trips
A *trip* is the fewest edges from one node to another. **A plan's trips are short, but aren't the shortest possible.** The package simulates traffic until it has sorted itself into one-way lanes, and follows those wherever that loses no route.

| Site, numbered in order | Mean trip today | In the plan | Longest today | In the plan |
|-|-|-|-|-|
| Grid of 10 by 10 | 6.7 | 7.8 | 18 | 18 |
| Grid of 20 by 20 | 13.3 | 14.5 | 38 | 38 |
| Grid of 30 by 30 | 20.0 | 21.2 | 58 | 58 |
| 5 floors of 2 by 50 | 31.8 | 49.3 | 54 | 106 |
| 12 floors of 2 by 200 | 131.8 | 199.0 | 211 | 602 |
| 40 floors of 2 by 200 | 145.0 | 216.0 | 239 | 609 |
| 10 floors of 5 by 100 | 69.5 | 101.2 | 112 | 216 |
| 10 halls of 5 by 5 | 27.8 | 29.7 | 89 | 89 |
| 30 halls of 10 by 10 | 184.2 | 186.1 | 569 | 569 |
| 100 halls of 20 by 20 | 1,287.3 | 1,289.4 | 3,899 | 3,899 |

`keep_reachable` ignores trips, and on that 20 by 20 grid gives a mean of 73.7 and a longest of 399.

- A *building's* floors are grids, with a staircase of free edges at each of two opposite corners.
- *Halls* are square grids in a row, with a fixed edge from each one's last corner to the next one's first.
- A *town* is a grid with a random tenth of its edges removed, a tenth of the rest fixed, and 20 to 30 dead ends added.

The tests hold these shapes to a bound, in order and *shuffled*, which is numbered, ordered and written at random. Each figure is how many times longer the mean trip is than today's, and the worst is from slow/trips.stet.

| Site | Bound | Worst found | Plans tried |
|-|-|-|-|
| Grids from 10 by 10 to 30 by 30 | 1.5 | 1.21 | 6,300 |
| Towns from 20 by 20 to 30 by 30 | 1.5 | 1.15 | 3,300 |
| Buildings of 5 to 40 floors, 2 to 5 wide and 50 to 200 long | 2 | 1.65 | 12,100 |
| 10 to 100 halls, from 5 by 5 to 20 by 20 | 1.5 | 1.10 | 11,100 |

A grid's longest trip is held to 1.5 times too. In 60,000 more shuffles of the 10 by 10 grid, the mean grew at most 1.24 times, and the longest 1.28.

**There's no bound for every graph.** These are the worst that slow/trips.stet finds among those shapes' relatives:

| Site | Worst found | Plans tried |
|-|-|-|
| Buildings with a third staircase, anywhere | 1.45 | 400 |
| 5 to 40 square floors, from 5 by 5 to 30 by 30 | 1.52 | 400 |
| 5 to 10 floors, 2 wide and 200 to 2,000 long | 1.48 | 200 |
| 5 to 40 floors that are a single corridor, 50 to 200 long | 3.32 | 400 |
| Oblong halls, with up to three doors anywhere | 1.18 | 600 |
| Halls that are rings of 20 to 150 nodes | 2.11 | 400 |

Some growth can't be helped: a single ring's trips about double, whatever the plan. On a site unlike these, measure the trips before you rely on them.

## Speed
`keep_reachable` takes time in proportion to the graph's size. The load calls run rounds of path reversal, and each round takes about that long. Nothing recurses, and only memory limits a graph's size.

These are the slowest of the twelve shapes in test/large.stet, on one core:

| Edges | `keep_reachable` | `spread_load` | Memory |
|-|-|-|-|
| About 1 million | 0.2 s | 1 s | 170 MB |
| About 10 million | 2.6 s | 18 s | 1.4 GB |

That test fails if either call goes over its limit on any shape, at about a million edges. It times `spread_load` again with each shape's free edges written toward a random node. A limit is three or more times the usual time, and is scaled to the machine by timing a sort.

`spread_load_while_away` makes one pass over the list and one over a copy of the edges, and then runs the same search. That test also times it on each shape with 1% and with half of the nodes away. The slowest took 0.8 s at a million edges, and 13 s at 10 million. A graph that's nearly even as it's written loses that head start when load has to move: a grid of a million edges that's written row by row takes 0.02 s with everyone here, and 0.8 s with 1% away. **So a spread with some away can be as slow as the slowest ordinary one.** On the shuffled 707 by 707 grid in REVIEWS.md it took 18 s, against 0.1 s with everyone here.

On other shapes the load calls can grow faster than the graph, since the number of rounds can grow with the square root of the edges. The slowest that we know is a square grid with an extra fixed edge into each node of its two diagonals. At a million edges it takes about 4 s, or 25 s if its nodes and edges are numbered at random. So give nearby nodes nearby numbers where you can.

`plan_site` makes about 100 searches for cheapest routes on a large site, and up to about 270 on a small one. Its time grows a little faster than the edges. It runs them on a renumbered copy, so your numbering makes little difference. test/large_sites.stet fails if a site of 100,000 edges takes over 10 s, even in a development build, where the slowest took 2.3 s. That test used 56 MB, or 530 MB at a million edges. These are its times as `stet build` makes it:

| Site | 100,000 edges | Shuffled | 1 million edges | Shuffled |
|-|-|-|-|-|
| Grid | 1.1 s | 1.2 s | 13 s | 14 s |
| Town | 1.3 s | 1.3 s | 17 s | 17 s |
| Ring | 0.2 s | 0.4 s | 4 s | 7 s |
| Path | 0.2 s | 0.3 s | 3 s | 6 s |
| Ring with a hub | 1.2 s | 1.4 s | 26 s | 28 s |

Those searches skip unused node numbers, though each is still a zone and takes memory. A 10 by 10 grid took 0.2 s among a million nodes, and 1.4 s and 2.3 GB among ten million. test/numbering.stet allows 1 s and 10 s. It also fails if shuffling makes one of its sites over three times as slow.
