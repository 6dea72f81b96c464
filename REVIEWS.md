# Reviews

## 2027-01-08, at f8668b7
One bug, in the length of a site plan's trips. I saw no wrong direction, load, zone or refusal.

### Bug: long detours in districts that are joined in a row by one-way links
**Input.** `plan_site` on `c` full square grids of `w` by `w` nodes, with free edges. A fixed edge leads from each grid's last corner to the next one's first, as with halls or districts that people pass through in order. With `grid` and `graph_of` from tests/sites.stet:

```stet
var edges = List<Edge>()
for i in 0..c {
  edges.extend(grid(w, w).map(edge => Edge.free(edge.from + i * w * w, edge.to + i * w * w)))
}

for i in 1..c { edges.push(Edge.fixed(i * w * w - 1, i * w * w)) }
plan = graph_of(edges).plan_site()
```

**Right answer.** Trips close to today's. README.md says that a plan's trips are short, and the site plan's ticket (commit 1e49254) asks for small detours "on sites in general", though it sets a number only for a grid and a town. Nothing in this site forces a detour. The last column is a valid plan for it, made by giving every grid the plan that `plan_site` gives one such grid alone.

**What it did.** These are the mean and the longest trip, over all pairs that have a route:

| `c` | `w` | Edges | Today | `plan_site` | Each grid planned alone |
|-|-|-|-|-|-|
| 10 | 5 | 409 | 27.8, 89 | 50.8, 144 | 30.4, 94 |
| 30 | 10 | 5,429 | 184.2, 569 | 465.6, 1,254 | 186.8, 571 |
| 100 | 20 | 76,099 | 1,287, 3,899 | 6,125, 16,180 | 1,290, 3,901 |

So the mean grows 1.8, 2.5 and 4.8 times, where 1.1 times or less would do, and there's no warning. In the last row, trips within the grid of nodes 32,800 to 33,199 have a mean of 73.7 and a longest of 399, against 13.3 and 38 today. Those are the very figures that the ticket complained of. No route is lost.

It's milder with the nodes numbered at random (1.45 and 1.57 times, in two tries of the last row). The mean stays within 1.1 times if the links are free, or if one more closes the row into a circuit.

### For the owner to decide
The documents name each of these gaps, so I don't count them as bugs.
- **One stranded chore means no rota at all.** If both parties to a chore are away, or a chore is fixed on someone who's away, `spread_load_while_away` refuses, and names only the first such chore. The caller has to build a second graph without it, which the ticket wanted to be rid of. This is NOTES.md's open question.
- **A spread with some away can take about 100 times as long as the ordinary one.** Take a 707 by 707 grid, give each node of its two diagonals a free edge written toward a new node of its own, and shuffle the node numbers and the edges' order. `spread_load` took 0.26 s. With the 1,413 new nodes away it took 23 to 27 s, or 0.9 s unshuffled. The ticket asks for "about as fast".
- **Repeated chores are slow too.** `spread_load` took 6 to 9 s on a 100 by 100 grid's edge list repeated 50 times (990,000 edges), and 1.4 s with each edge's copies side by side. README.md's slowest known graph with orderly numbers takes about 4 s.
- **A small change redraws a site.** Adding one dead end at node 0 of a 20 by 20 grid turned 360 of its 760 edges.
- **A huge node count ends the program.** `Graph.new` accepts 2^56 nodes and no edges, and `spread_load` then runs out of memory.

### What I tried
All of it was through a program that imports the package.
- 6,000 random graphs of up to 6 nodes and 9 edges, with loops, repeats and fixed edges, against a brute force written apart from the tests. It compared the loads, the covers, whether each call refuses, the routes that a plan keeps and its two-way edges. All agreed.
- Messages and odd input: no nodes, a loop at an away node, the least and greatest Int as node numbers, the greatest as a limit, and groups of 8, 9 and 1,200 nodes. README.md's three programs print what it shows.
- Trips on 1,500 shuffled grids (at worst 1.25 times today's mean) and 1,500 towns (1.19), and on about 30 other shapes. A binary tree of 1,023 nodes with a ring through its leaves grew 3.2 times, but I have no better plan for it.
- Times of the load calls on about 80 graphs of a million edges, and of `plan_site` on six shapes of 100,000 edges. The ticket's shapes that I timed (grid, ring and path) kept within its 10 s, but shuffled ones took 4 to 6 s on this machine, where README.md gives 1.1 to 1.6 s.
