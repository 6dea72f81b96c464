# orient
This Stet package turns two-way links into one-way links. Use it to make corridors one-way without cutting anyone off, or to share out chores that either of two people could do. You pass a graph in which some directions may be fixed already, and you get a direction for each edge, or the thing that stands in the way.

## Which call suits your job
- **For real corridors or streets, use `plan_site`.** It keeps every route, keeps trips short, and leaves an edge two-way where it must. It never refuses.
- **If every edge has to be one-way and distance doesn't matter, use `keep_reachable`.** It's much faster, and names an obstacle if the job can't be done. But it ignores the length of trips, and on a 20 by 20 grid it makes them over five times as long.
- **To share chores evenly, use `spread_load`.** Use `spread_load_within` if there's a limit to what one person can take, or `spread_load_while_away` if some people are away.

## Getting started
Add this folder to your project with `stet add PATH/TO/orient local/orient`. Each example below is a whole program, which you can save as your project's src/main.stet and run with `stet run`. Nodes are numbered from 0, and an edge is known by its position in your list.

For a longer example, which gives the nodes names and handles each refusal, run `stet run demo/main.stet` in this folder.

## Planning a site
`plan_site` takes any graph, even one with dead ends and cut-off parts.

```stet
import local/orient { Edge, Graph }

fn main() {
  // A ring, a dead end to node 3, and a one-way exit from there.
  ring: List<Edge> = [Edge.fixed(0, 1), Edge.free(2, 1), Edge.free(0, 2)]
  plan = Graph.new(5, ring + [Edge.free(2, 3), Edge.fixed(3, 4)]).plan_site()
  for edge, direction in plan.directions {
    match direction {
      :one_way(arc) => Console.print("{arc.from} -> {arc.to}")
      :two_way => Console.print("edge {edge} stays two-way")
    }
  }

  Console.print("zones: {plan.zones}")
}
```
```text
0 -> 1
1 -> 2
2 -> 0
edge 3 stays two-way
3 -> 4
zones: [[0, 1, 2, 3], [4]]
```

*Today* means the graph as you gave it, where a free edge can be walked both ways. Two nodes share a *zone* just when each can reach the other today, so the zones show every cut-off part at once.

## Making every edge one-way
`keep_reachable` gives each edge a direction, called an *arc*, so that everyone can still get everywhere.

```stet
import local/orient { Edge, Graph }

fn main() {
  // Three rooms in a ring. The corridor from room 2 to room 1 is one-way already.
  ring: List<Edge> = [Edge.free(0, 1), Edge.fixed(2, 1), Edge.free(2, 0)]
  for arc in Graph.new(3, ring).keep_reachable() { Console.print("{arc.from} -> {arc.to}") }

  // A dead end can't be one-way.
  rooms = Graph.new(4, ring + [Edge.free(2, 3)])
  _ = rooms.keep_reachable() catch obstacle { Console.print("{obstacle}") }
}
```
```text
1 -> 0
2 -> 1
0 -> 2
edge 3 is a bridge, the only link to node 3
```

## Sharing chores
A chore is an edge between the two people who could do it, and it goes to the one that its arc points to.

```stet
import local/orient { Edge, Graph }

fn main() {
  // Four chores that person 0 or person 1 can do.
  chores = Graph.new(2, List.filled(4, Edge.free(0, 1)))
  Console.print("loads: {chores.spread_load().loads}")
  _ = chores.spread_load_within(1) catch overload { Console.print("{overload}") }
}
```
```text
loads: [2, 2]
nodes 0, 1 must take 4 edges, but a limit of 1 each allows 2
```

## Sharing chores while some people are away
Keep the same graph, and name the nodes that are away. They get no chores, and the others share the load as evenly as that allows.

```stet
import local/orient { Edge, Graph }

fn main() {
  // Three people, and two chores for each pair of them.
  pairs: List<Edge> = [Edge.free(0, 1), Edge.free(1, 2), Edge.free(0, 2)]
  chores = Graph.new(3, pairs + pairs)
  Console.print("everyone here: {chores.spread_load().loads}")
  Console.print("1 away: {chores.spread_load_while_away([1]).loads}")
  _ = chores.spread_load_while_away([1, 2]) catch no_cover { Console.print("{no_cover}") }
}
```
```text
everyone here: [2, 2, 2]
1 away: [3, 0, 3]
edge 1 can only go to a node that's away
```

A chore that nobody who's here can take is refused: one whose parties are both away, or one that's fixed on someone who's away.

## Calls
| Call | Returns | Or fails with |
|-|-|-|
| `Graph.new(node_count, edges)` | A graph. `Edge.free(a, b)` may go either way, and `Edge.fixed(from, to)` never changes. | `NoSuchNode { edge, node }` |
| `graph.keep_reachable()` | An `Arc { from, to }` for each edge, in the same order, with a route from every node to every other. | An `Obstacle` |
| `graph.spread_load()` | `Spread { arcs, loads }`. A node's *load* is the number of arcs that point to it, free or fixed. The busiest node's is as low as it can be, then the next busiest's, and so on. | |
| `graph.spread_load_within(limit)` | The same spread, if no load is above the limit. | An `Overload` |
| `graph.spread_load_while_away(away)` | A `Spread` in which each node of the list `away` has a load of 0, and the others' loads are as even as that allows. | A `NoCover` |
| `graph.plan_site()` | `SitePlan { directions, zones }`, with a `Direction` for each edge, in the same order: `:one_way(arc)` or `:two_way`. | |

A refusal lists its nodes in rising order, and prints as a short message.
- `:bridge(Bridge { edge, side })` names a free edge that's the only link between the nodes of `side` and the rest.
- `:no_way_out(group)` names some of the nodes, but not all, that nobody could leave. Any edge between them and the rest is fixed to point in.
- `Overload { nodes, forced, limit }` names nodes that must take `forced` edges between them, which is more than `limit` each. Those are the edges with both ends among them, and the fixed edges that point in.
- `:no_such_node(number)` is a `NoCover` that names the first number in the away list that isn't a node.
- `:nobody_can_take(edge)` is a `NoCover` that names the first edge that could only point to an away node. It's fixed to point to one, or both its ends are away.

## What's proved
The searches themselves are proved, so none of these rules rests on a check at run time.

**Every graph gets an answer.** Each call ends, and none panics, as long as there's enough memory and the node count and limit are in range (see *Where the proofs stop*). The same graph always gets the same answer.

Directions
- Each edge gets exactly one direction, unless it's free and a site plan leaves it two-way. A fixed edge keeps its own.
- `Edge.free` and `Edge.fixed` make the edges that they say.
- `Graph.new` accepts just those lists of edges whose ends are all in the graph, and keeps them as they were. Otherwise it names the first edge with an end outside the graph, and that end.

Reachability
- After `keep_reachable`, there's a route from every node to every other.
- An obstacle is a real bridge or a real group with no way out, and then no choice of directions would have worked.
- A bridge's `side` is the one without node 0.
- If a fixed edge is the only link between some nodes and the rest, the graph is refused. The refusal names a group with no way out, or some other edge that's a bridge.

Loads
- A spread's `loads` are the true counts.
- No other directions are more even. The busiest node's load is as low as it can be, then the next busiest's, and so on. And whatever number you pick, the total by which loads go over it is as small as it can be.
- If the edges are that even as they're written, none is turned.
- A limit that's met doesn't change the spread, and no load is above it. A limit is refused only if no directions meet it.
- The nodes that a refusal names get at least `forced` edges under any directions, which is more than the limit allows them.
- Those nodes are a busiest node of `spread_load`'s answer, and just the nodes that it could pass load to by turning a path of free edges.

While some are away
- No edge points to a node that's away, so its load is 0. The `loads` are the true counts.
- Of all the directions that give those nodes nothing, none are more even, in the same sense as above.
- If the edges give those nodes nothing and are that even as they're written, none is turned.
- An empty list gives exactly `spread_load`'s answer. A list's order and repeats don't change the spread, or whether there is one.
- The call is refused just when the list has a number that isn't a node, or when every choice of directions gives an edge to a node that's away. It names the first such number, or if there's none, the first edge that nobody who's here can take.

Site plans
- Wherever there's a route from one node to another today, there's one in the plan.
- An edge stays two-way just when each of its directions would lose a route, even with all other edges left as they are today.
- Every node is in exactly one zone, with just the nodes that it can get to and back from today. A zone's nodes are in rising order, and the zones are in the order of their lowest nodes.
- `keep_reachable` succeeds just when the plan has no two-way edge and at most one zone.

The claims are on the six calls, in orient.stet, reachability.stet, loads.stet, away.stet and site_plan.stet. The reasons are in the folders named proofs/.

### Where the proofs stop
- They say that a call ends, but not how soon, or in how much memory. Memory grows with the node count as well as the edges, so limit a count that comes from outside.
- A node count has to be a `Size`, from 0 to 2^56, and a limit has to be a `Limit`, which is any Int from 0 up. Each is **checked at run time**, as it's passed, and any other number panics in the caller. Test one that comes from outside with `Size.of` or `Limit.of`.
- `stet add` still reports loops that may not terminate, since it doesn't read claims. Each is proved to end, which `stet prove deps` confirms. A program that calls the package can say `must terminate` and `must not panic`.

## What's only tested
The length of a site plan's trips, the speed of every call and the wording of messages are only tested. So is which group is named when a fixed edge is the only link. If nothing else is in the way, it's the side that the edge points to.

The tests also compare the reachability and load calls with a trial of all possible directions, on every graph of three nodes and up to four edges and on small random ones. For `spread_load_while_away` it's up to three edges, with each choice of who's away. They compare site plans with a slow, plain account of the rules, on every graph of three nodes and up to three edges and on random ones. That would catch a claim which says the wrong thing.

## A site plan's trips
A *trip* is the fewest edges from one node to another. **A plan's trips are short, but aren't the shortest possible.** The package simulates traffic until it has sorted itself into one-way lanes, and follows those wherever that loses no route.

| Site, numbered in order | Mean trip today | In the plan | Longest today | In the plan |
|-|-|-|-|-|
| Grid of 10 by 10 | 6.7 | 7.8 | 18 | 18 |
| Grid of 20 by 20 | 13.3 | 14.5 | 38 | 38 |
| Grid of 30 by 30 | 20.0 | 21.2 | 58 | 58 |
| 5 floors of 2 by 50 | 31.8 | 49.3 | 54 | 106 |
| 12 floors of 2 by 200 | 131.8 | 199.0 | 211 | 602 |
| 40 floors of 2 by 200 | 145.0 | 216.0 | 239 | 609 |
| 10 floors of 5 by 100 | 69.5 | 101.2 | 112 | 216 |
| 10 halls of 5 by 5 | 27.8 | 29.7 | 89 | 89 |
| 30 halls of 10 by 10 | 184.2 | 186.1 | 569 | 569 |
| 100 halls of 20 by 20 | 1,287.3 | 1,289.4 | 3,899 | 3,899 |

`keep_reachable` ignores trips, and on that 20 by 20 grid gives a mean of 73.7 and a longest of 399.

- A *building's* floors are grids, with a staircase of free edges at each of two opposite corners.
- *Halls* are square grids in a row, with a fixed edge from each one's last corner to the next one's first.
- A *town* is a grid with a random tenth of its edges removed, a tenth of the rest fixed, and 20 to 30 dead ends added.

The tests hold these shapes to a bound, in order and *shuffled*, which is numbered, ordered and written at random. Each figure is how many times longer the mean trip is than today's, and the worst is from slow/trips.stet.

| Site | Bound | Worst found | Plans tried |
|-|-|-|-|
| Grids from 10 by 10 to 30 by 30 | 1.5 | 1.21 | 6,300 |
| Towns from 20 by 20 to 30 by 30 | 1.5 | 1.15 | 3,300 |
| Buildings of 5 to 40 floors, 2 to 5 wide and 50 to 200 long | 2 | 1.65 | 12,100 |
| 10 to 100 halls, from 5 by 5 to 20 by 20 | 1.5 | 1.10 | 11,100 |

A grid's longest trip is held to 1.5 times too. In 60,000 more shuffles of the 10 by 10 grid, the mean grew at most 1.24 times, and the longest 1.28.

**There's no bound for every graph.** These are the worst that slow/trips.stet finds among those shapes' relatives:

| Site | Worst found | Plans tried |
|-|-|-|
| Buildings with a third staircase, anywhere | 1.45 | 400 |
| 5 to 40 square floors, from 5 by 5 to 30 by 30 | 1.52 | 400 |
| 5 to 10 floors, 2 wide and 200 to 2,000 long | 1.48 | 200 |
| 5 to 40 floors that are a single corridor, 50 to 200 long | 3.32 | 400 |
| Oblong halls, with up to three doors anywhere | 1.18 | 600 |
| Halls that are rings of 20 to 150 nodes | 2.11 | 400 |

A binary tree of 1,023 nodes with a ring through its leaves, which that program doesn't try, grows 2.4 times. Some growth can't be helped: a single ring's trips about double, whatever the plan. On a site unlike these, measure the trips before you rely on them.

## Speed
These are the slowest times among the shapes that the tests try, on one core, as `stet build` makes a program. Nothing recurses, so only memory limits a graph's size.

| Call | Edges | Time | Memory |
|-|-|-|-|
| `keep_reachable` | 1 million | 0.2 s | Up to 170 MB |
| | 10 million | 2.6 s | Up to 1.4 GB |
| The load calls | 1 million | 1 s | 170 MB |
| | 10 million | 18 s | 1.4 GB |
| `plan_site` | 100,000 | 1.4 s | 56 MB |
| | 1 million | 28 s | 530 MB |

`keep_reachable` takes time in proportion to the graph's size. The time of `plan_site` grows a little faster than the edges, and your numbering makes little difference to it. Even a development build plans those sites of 100,000 edges within 10 s.

Some graphs take longer than the table suggests.
- **The load calls can grow faster than the graph,** by a factor of up to the square root of its edges. The slowest that we know is a square grid with an extra fixed edge into each node of its two diagonals. At a million edges it takes about 4 s, or 25 s shuffled, so give nearby nodes nearby numbers where you can.
- **Repeated chores are slower when their copies are far apart.** A 100 by 100 grid's edge list, repeated 50 times, took 6 to 9 s to spread. With each edge's copies side by side it took 1.4 s.
- **A spread with some away can be as slow as the slowest ordinary one,** even if the graph is quick with everyone here. Take a 707 by 707 grid, give each node of its two diagonals a free edge written toward a new node of its own, and shuffle the node numbers and the edges' order. It took 0.1 s with everyone here, and 18 s with the 1,413 new nodes away.
- **Unused node numbers take memory,** and each is a zone of a site plan. A 10 by 10 grid took 0.2 s to plan among a million nodes, and 1.4 s and 2.3 GB among ten million.

## Working on the package
NOTES.md has the rules that must always hold, and search/README.md is a map of the searches. Check a change with `stet prove --thorough`, and then `stet test --thorough --scripts`.
- tests/ has the tests of the calls, their slow model and their helpers. The bounds on trips are in tests/bounds.stet.
- test/ has the scripts, which time the calls on large graphs and prove a program that imports the package. Each timing script explains its own limits.
- slow/trips.stet measures the worst trips above. It takes about half an hour, so build it with `stet build`, and run it when you change the traffic simulation.
