# The searches
Each folder serves the goal of the same name at the package's top, and keeps its lemmas in its own proofs/. All three use links.stet, which finds the edges at a node.

## reachability/, for `keep_reachable`
- one_way.stet directs the edges in one depth-first search, or finds an obstacle. A site plan's last step uses it too.

## loads/, for the three `spread_load` calls
- path_reversal.stet evens out the loads, by reversing shortest paths. Its part long_paths.stet helps when those get in each other's way.
- crowd.stet finds the nodes that an `Overload` names.

## site_plan/, for `plan_site`
Start with the opening comment of ../site_plan.stet, which gives the three steps.
- zones.stet has the type `Zones`, and zoning.stet has the search that finds them.
- traffic.stet proposes directions with short trips, by simulating traffic. It has three parts:
  - network.stet sends people on one round's trips.
  - turning.stet turns whole zones around afterward.
  - tuning.stet has every tuned number. Run slow/trips.stet after changing one.
- compact.stet renumbers the site for the simulation, and cheapest.stet finds its routes.
- within_zones.stet directs the edges that the draft leaves free, and finds those that stay two-way.
