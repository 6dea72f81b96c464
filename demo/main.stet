// Makes a museum's corridors one-way, and shares out a household's chores. The package knows nodes
// and edges by number, so the names are kept in lists here.
import orient { Edge, Graph }

const rooms: List<Text> = ["lobby", "fossils", "gems", "cafe", "shop"]

fn names_of(nodes: [Int], names: [Text]) -> Text { nodes.map(node => names[node]).join(", ") }

fn plan_corridors(corridors: List<Edge>) {
  museum = Graph.new(rooms.size, corridors)
  arcs = museum.keep_reachable() catch obstacle {
    match obstacle {
      :bridge(bridge) => {
        ends = names_of([corridors[bridge.edge].from, corridors[bridge.edge].to], rooms)
        Console.print("  The corridor ({ends}) is the only link to: {names_of(bridge.side, rooms)}")
      }
      :no_way_out(group) => Console.print("  There's no way out of: {names_of(group, rooms)}")
    }

    return
  }

  for arc in arcs { Console.print("  {rooms[arc.from]} -> {rooms[arc.to]}") }
}

fn plan_site(corridors: List<Edge>) {
  plan = Graph.new(rooms.size, corridors).plan_site()
  for index, corridor in corridors {
    match plan.directions[index] {
      :one_way(arc) => Console.print("  {rooms[arc.from]} -> {rooms[arc.to]}")
      :two_way => Console.print("  {rooms[corridor.from]} <-> {rooms[corridor.to]}")
    }
  }

  for zone in plan.zones { Console.print("  Zone: {names_of(zone, rooms)}") }
}

const people: List<Text> = ["Ann", "Bo", "Cy"]

// A chore goes to the person that its arc points to.
data Chore { name: Text, between: Edge }

fn share_chores(chores: [Chore], limit: Size) {
  household = Graph.new(people.size, chores.map(chore => chore.between))
  spread = household.spread_load_within(limit) catch overload {
    Console.print("  {overload.forced} chores can only go to: {names_of(overload.nodes, people)}")
    return
  }

  for index, arc in spread.arcs { Console.print("  {chores[index].name}: {people[arc.to]}") }
}

fn cover_chores(chores: [Chore], away: [Int]) {
  household = Graph.new(people.size, chores.map(chore => chore.between))
  spread = household.spread_load_while_away(away) catch no_cover {
    match no_cover {
      :no_such_node(number) => Console.print("  Nobody has the number {number}")
      :nobody_can_take(edge) => Console.print("  Nobody else can do the {chores[edge].name}")
    }

    return
  }

  for index, arc in spread.arcs { Console.print("  {chores[index].name}: {people[arc.to]}") }
}

fn main() {
  // An escalator runs from the gems up to the fossils.
  corridors: List<Edge> = [
    Edge.free(0, 1),
    Edge.fixed(2, 1),
    Edge.free(2, 3),
    Edge.free(3, 0),
    Edge.free(3, 4),
  ]
  Console.print("The museum as it is:")
  plan_corridors(corridors)
  Console.print("With a door from the shop to the lobby:")
  plan_corridors(corridors + [Edge.free(4, 0)])
  Console.print("A site plan, without that door:")
  plan_site(corridors)

  chores = [
    Chore { name: "dishes", between: Edge.free(0, 1) },
    Chore { name: "laundry", between: Edge.free(0, 1) },
    Chore { name: "cooking", between: Edge.fixed(0, 1) },  // Bo has already agreed to cook.
    Chore { name: "shopping", between: Edge.free(2, 1) },
    Chore { name: "bins", between: Edge.free(2, 0) },
  ]

  for limit in 1..=2 {
    Console.print("At most {limit.with_noun("chore")} each:")
    share_chores(chores, limit)
  }

  for away in 0..=1 {
    Console.print("While {people[away]} is away:")
    cover_chores(chores, [away])
  }
}
