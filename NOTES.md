# Notes

## Open questions
None.

## Rules that must always hold
1. A fixed edge never changes. Every free edge gets exactly one direction, unless a site plan leaves it two-way (rule 9).
2. After `keep_reachable` makes the corridors one-way, everyone can still get everywhere.
3. That is refused only when it can't be done, and the refusal names a real bridge or a real group with no way out.
4. No other choice of directions spreads the incoming edges more evenly. While some nodes are away, that's among the choices that give them nothing.
5. Nobody is given more edges than the limit.
6. A limit is refused only when it can't be met, and the refusal names a set of nodes that's forced to take more edges than it allows.
7. Every graph gets directions or a refusal. No call panics or runs forever.
8. A site plan loses no route that there is today.
9. An edge stays two-way only in a site plan, and just when making it one-way, either way, would lose a route.
10. Every graph gets a site plan, with its true zones.
11. Nobody who's away is given a chore.
12. Covering for those who are away is refused only for a number that isn't a node, or for a chore that nobody who's here can take, and the refusal names it.
13. A site plan keeps trips within README.md's bounds for grids, towns, buildings and halls, however they're numbered.
14. Unused or shuffled node numbers don't make a plan slow. A grid, town, ring or path of 100,000 edges takes under 10 seconds, in a development build too. A 10 by 10 grid takes under 1 second among a million nodes, and under 10 among ten million.
15. The same graph always gets the same answer.

## Other rules
- An edge may join a node to itself, and adds one to that node's load. Several edges may join the same two nodes, and two such edges aren't a bridge.
- A graph with no nodes, or just one, counts as all reachable.
- `keep_reachable` refuses a graph that's in separate pieces.
- Loads are evened out all the way down, with or without a limit. The limit is one number for all nodes.
- A refusal names one obstacle, which needn't be the only one or the smallest. Another may appear once it's mended.
- A bridge's `side` is the one without node 0. A fixed edge that's the only link is reported as a group with no way out, unless another obstacle is named instead.
- If nobody can get into some nodes, the group with no way out may be all the others.
- An overload names a busiest node and all the nodes that it could pass load to.
- If the edges are as even as they can be in the directions that they're written in, none is turned. While some nodes are away, that holds if the edges also give them nothing.
- The order of an away list, and any repeats, make no difference to the spread. An empty list gives exactly the ordinary one.
- A fixed chore is never handed to the other party. It's refused if its own is away, and so is a loop at someone who's away.
- The first number in an away list that isn't a node is named ahead of any chore that nobody can take.
- A site plan needn't keep free edges as they're written, even if that would lose no route, and a small change to the graph may turn edges anywhere in it.
- Where several answers are equally good, another version of the package may pick another.
- A message names at most eight nodes. The failure's fields have them all.
- A negative node count or limit is the caller's mistake, and panics. So is a node count above 2^56. No limit is too large.
