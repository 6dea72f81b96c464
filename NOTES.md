# Notes

## Open questions
- **Must a graph that's already in separate pieces be refused?** The spec says that everyone has to get everywhere, so it is, and the refusal names a group with no way out. To keep just the routes inside each piece, pass the pieces one at a time.
- **Does "evenly" ask for more than relieving the busiest node?** We take it that it does. Otherwise one node with many fixed edges would excuse any unfairness among the rest. So the loads are evened out all the way down, with or without a limit.
- **Is the load limit one number for all nodes?** We take it that it is. Nodes have no limits of their own, and edges have no weights.
- **How fast must the load calls be on large graphs?** The spec gives no size. Most graphs of a million edges take a second or two, but some take far longer (README.md, Speed). Pushing load from node to node might do better on those. We keep to reversing whole paths, as the spec says.

## Rules that must always hold
1. Every free edge gets exactly one direction, and a fixed one never changes.
2. After the corridors are made one-way, everyone can still get everywhere.
3. That is refused only when it can't be done, and the refusal names a real bridge or a real group with no way out.
4. No other choice of directions spreads the incoming edges more evenly.
5. Nobody is given more edges than the limit.
6. A limit is refused only when it can't be met, and the refusal names a set of nodes that's forced to take more edges than it allows.
7. Every graph gets directions or a refusal. No call panics or runs forever.

## Other rules
- An edge may join a node to itself, and adds one to that node's load. Several edges may join the same two nodes, and two such edges aren't a bridge.
- A graph with no nodes, or just one, counts as all reachable.
- A refusal names one obstacle, which needn't be the only one or the smallest. Another may appear once it's mended.
- A bridge's `side` is the one without node 0. A fixed edge that's the only link is reported as a group with no way out, unless another obstacle is named instead.
- If nobody can get into some nodes, the group with no way out may be all the others.
- An overload names a busiest node and all the nodes that it could pass load to.
- If the edges are as even as they can be in the directions that they're written in, none is turned.
- The same graph always gets the same answer. Where several are equally good, another version of the package may pick another.
- A message names at most eight nodes. The failure's fields have them all.
- A negative node count or limit is the caller's mistake, and panics. So is a node count above 2^56. No limit is too large.
