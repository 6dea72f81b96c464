# Notes

## Open questions
None.

## Rules that must always hold
1. Every graph gets an answer, and always the same one. That's directions or a refusal, and a site plan is never refused. No call panics or runs forever.
2. A fixed edge never changes. Every free edge gets exactly one direction, except that a site plan leaves it two-way just when each direction would lose a route.
3. After `keep_reachable`, everyone can still get everywhere. It refuses only when that can't be done, and names a real bridge or a real group with no way out.
4. No other choice of directions is more even than a spread. While some nodes are away, that's among the choices that give them nothing.
5. Nobody is given more edges than the limit. A limit is refused only when it can't be met, and the refusal names a set of nodes that's forced to take more edges than it allows.
6. Nobody who's away is given a chore. Covering for them is refused only for a number that isn't a node, or for a chore that nobody who's here can take, and the refusal names it.
7. A site plan loses no route that there is today, and lists the true zones.
8. A site plan keeps trips within README.md's bounds for grids, towns, buildings and halls, however they're numbered.
9. Unused or shuffled node numbers don't make a plan slow. A grid, town, ring or path of 100,000 edges takes under 10 seconds, in a development build too. A 10 by 10 grid takes under 1 second among a million nodes, and under 10 among ten million.

## Other rules
- An edge may join a node to itself. It adds one to that node's load, so it's refused if the node is away.
- Several edges may join the same two nodes, and two such edges aren't a bridge.
- A graph with no nodes, or just one, counts as all reachable.
- A refusal names one obstacle, which needn't be the only one or the smallest. Another may appear once it's mended.
- If nobody can get into some nodes, the group with no way out may be all the others.
- A site plan needn't keep free edges as they're written, even if that would lose no route, and a small change to the graph may turn edges anywhere in it.
- Where several answers are equally good, another version of the package may pick another.
- A message names at most eight nodes. The failure's fields have them all.
