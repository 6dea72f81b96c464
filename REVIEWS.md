# Reviews

## 2027-01-08, at f8668b7
One bug, in the length of a site plan's trips. I saw no wrong direction, load, zone or refusal.

### Bug: long detours in districts that are joined in a row by one-way links
**Input.** `plan_site` on `c` full square grids of `w` by `w` nodes, with free edges. A fixed edge leads from each grid's last corner to the next one's first, as with halls or districts that people pass through in order. With `grid` and `graph_of` from tests/sites.stet:

```stet
var edges = List<Edge>()
for i in 0..c {
  edges.extend(grid(w, w).map(edge => Edge.free(edge.from + i * w * w, edge.to + i * w * w)))
}

for i in 1..c { edges.push(Edge.fixed(i * w * w - 1, i * w * w)) }
plan = graph_of(edges).plan_site()
```

**Right answer.** Trips close to today's. README.md says that a plan's trips are short, and the site plan's ticket (commit 1e49254) asks for small detours "on sites in general", though it sets a number only for a grid and a town. Nothing in this site forces a detour. The last column is a valid plan for it, made by giving every grid the plan that `plan_site` gives one such grid alone.

**What it did.** These are the mean and the longest trip, over all pairs that have a route:

| `c` | `w` | Edges | Today | `plan_site` | Each grid planned alone |
|-|-|-|-|-|-|
| 10 | 5 | 409 | 27.8, 89 | 50.8, 144 | 30.4, 94 |
| 30 | 10 | 5,429 | 184.2, 569 | 465.6, 1,254 | 186.8, 571 |
| 100 | 20 | 76,099 | 1,287, 3,899 | 6,125, 16,180 | 1,290, 3,901 |

So the mean grows 1.8, 2.5 and 4.8 times, where 1.1 times or less would do, and there's no warning. In the last row, trips within the grid of nodes 32,800 to 33,199 have a mean of 73.7 and a longest of 399, against 13.3 and 38 today. Those are the very figures that the ticket complained of. No route is lost.

It's milder with the nodes numbered at random (1.45 and 1.57 times, in two tries of the last row). The mean stays within 1.1 times if the links are free, or if one more closes the row into a circuit.

### For the owner to decide
The documents name each of these gaps, so I don't count them as bugs.
- **One stranded chore means no rota at all.** If both parties to a chore are away, or a chore is fixed on someone who's away, `spread_load_while_away` refuses, and names only the first such chore. The caller has to build a second graph without it, which the ticket wanted to be rid of. This is NOTES.md's open question.
- **A spread with some away can take about 100 times as long as the ordinary one.** Take a 707 by 707 grid, give each node of its two diagonals a free edge written toward a new node of its own, and shuffle the node numbers and the edges' order. `spread_load` took 0.26 s. With the 1,413 new nodes away it took 23 to 27 s, or 0.9 s unshuffled. The ticket asks for "about as fast".
- **Repeated chores are slow too.** `spread_load` took 6 to 9 s on a 100 by 100 grid's edge list repeated 50 times (990,000 edges), and 1.4 s with each edge's copies side by side. README.md's slowest known graph with orderly numbers takes about 4 s.
- **A small change redraws a site.** Adding one dead end at node 0 of a 20 by 20 grid turned 360 of its 760 edges.
- **A huge node count ends the program.** `Graph.new` accepts 2^56 nodes and no edges, and `spread_load` then runs out of memory.

### What I tried
All of it was through a program that imports the package.
- 6,000 random graphs of up to 6 nodes and 9 edges, with loops, repeats and fixed edges, against a brute force written apart from the tests. It compared the loads, the covers, whether each call refuses, the routes that a plan keeps and its two-way edges. All agreed.
- Messages and odd input: no nodes, a loop at an away node, the least and greatest Int as node numbers, the greatest as a limit, and groups of 8, 9 and 1,200 nodes. README.md's three programs print what it shows.
- Trips on 1,500 shuffled grids (at worst 1.25 times today's mean) and 1,500 towns (1.19), and on about 30 other shapes. A binary tree of 1,023 nodes with a ring through its leaves grew 3.2 times, but I have no better plan for it.
- Times of the load calls on about 80 graphs of a million edges, and of `plan_site` on six shapes of 100,000 edges. The ticket's shapes that I timed (grid, ring and path) kept within its 10 s, but shuffled ones took 4 to 6 s on this machine, where README.md gives 1.1 to 1.6 s.

## 2027-01-08, second review, at 5125f92
One more bug in the length of a site plan's trips, this time with no fixed edge. I saw no wrong direction, load or lost route. The bug above is still open.

### Bug: long detours in a building with a staircase at each end
**Input.** `plan_site` on `floors` floors, each a grid of 2 by `length` nodes, with staircases at two opposite corners. Every edge is free, and the site is one zone with no bridge. With `grid` and `graph_of` from tests/sites.stet:

```stet
n = 2 * length
var edges = List<Edge>()
for i in 0..floors {
  edges.extend(grid(2, length).map(edge => Edge.free(edge.from + i * n, edge.to + i * n)))
}

for corner in [0, n - 1] {
  for i in 1..floors { edges.push(Edge.free((i - 1) * n + corner, i * n + corner)) }
}

plan = graph_of(edges).plan_site()
```

**Right answer.** A mean trip of about 1.5 times today's, or less. README.md says that a plan's trips are short, and the site plan's ticket (commit 1e49254) asks for small detours "on sites in general", though it sets no number for this shape. The last column is the obvious plan, which keeps every route: the first staircase goes up, the second goes down, and each floor has the plan that `plan_site` gives one floor alone.

**What it did.** These are the mean and the longest trip, over all pairs:

| `floors` | `length` | Edges | Today | `plan_site` | One up, one down |
|-|-|-|-|-|-|
| 5 | 50 | 748 | 31.8, 54 | 89.6, 265 | 47.8, 107 |
| 12 | 200 | 7,198 | 131.8, 211 | 631.0, 1,654 | 198.0, 416 |
| 40 | 200 | 23,998 | 145.0, 239 | 1,357.3, 4,924 | 215.2, 444 |

So the mean grows 2.8, 4.8 and 9.4 times, where 1.5 would do, and there's no warning. In the first row, one staircase's flights go down, up, down, up, and the other's the opposite, so someone going to the top has to cross every floor on the way. In the second row, the trip from node 397 to node 4,388 grows from 17 edges to 1,635.

It depends a lot on the numbering. In 20 random numberings of each row, the mean grew 1.5 to 2.8 times, 2.1 to 6.0 times, and 1.5 to 16.8 times. Wider floors and a third staircase don't rule it out: ten floors of 5 by 100 grew 5.1 times (1.5 would do), five of 20 by 20 up to 2.5 times (1.4), and the second row with a middle staircase up to 5.2 times (1.4).

### For the owner to decide
- **Unused node numbers make a site plan slow.** A 10 by 10 grid is planned in 1 ms. With the same 180 edges and a node count of a million it took 8.6 s, and with 10 million just over two minutes, where `spread_load` took 0.5 s. A caller who uses their own sparse ids as node numbers would meet this. README.md says that time grows with the graph, but its table counts only edges.
- **Shuffled sites have little room under the ticket's 10 s.** A ring of 100,000 edges, numbered at random, took 2.5 to 5.6 s as `stet build` makes it, on a machine whose speed varies. README.md gives 1.5 s, and in order it took 1 s. A development build, as from `stet run`, took 4.5 to 12.4 s. That failed the gate, so test/large_sites.sh now times an ordinary build. `plan_site` itself is no faster.
- **Milder detours, which may go with either bug.** A 40 by 40 grid with 16,000 entrances, each a fixed edge into node 0, grew 1.57 times, where 1.04 would do. Two rings of 2,000 nodes, joined at every tenth, grew 1.29 times, where opposite lanes give 1.04.

### What I tried
All of it was through programs that import the package.
- Trips on over 200 sites, in order and shuffled, many of them against a plan known in advance: doubled corridors, streets with many stops, floors, halls in rows, rings and trees, rivers with few bridges, one-way avenues, nearest-neighbor road nets, and a plan partly carried out and then planned again.
- 400 random graphs of 20 to 400 nodes, through development, ordinary and release builds, and through the package as it was before each of the last two tickets (d05d097 and 8cd1b8f). Every call that they share gave the same answer.
- The same graphs with up to a third of the nodes away. No away node had a load, no path could have evened the loads further, and feeding the answer back with the list reversed and doubled turned nothing.
- Times of the load calls on 29 shapes of about a million edges, such as bands, cubes, thick strips and random fixed chores. The slowest took 5 s in order and 11 s shuffled, which is within what the first review found.
- The demo, whose answers are right.
