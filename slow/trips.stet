// Plans thousands of sites, and prints the worst growth of their trips, which README.md quotes. It
// fails if any is over its bound. Arguments name the trials to run, such as `grid_10` or `halls`,
// and the default is all of them.
import orient { Edge, Graph }
import random
import ../tests/bounds
import ../tests/graphs { graph_of, grid, numberings, ring, shuffled }
import ../tests/sites {
  building, halls, in_a_row, irregular_halls, random_building, random_halls, random_town, town,
}
import ../tests/trip_lengths { Growth, growth, sampled_growth }

// Grids or towns of one width, or sites of one layout.
type Trial = grid(Int) | town(Int) | layout(Layout)

const samples_per_width = 300

// Buildings, rows of halls and their relatives.
table Layout        | samples: Int | bound: F64 {
  smallest_building | 5_000        | bounds.building
  buildings         | 1_000        | bounds.building
  largest_building  | 50           | bounds.building
  third_staircase   | 200          | bounds.building
  square_floors     | 200          | bounds.building
  long_floors       | 100          | bounds.building
  smallest_halls    | 5_000        | bounds.halls
  halls             | 500          | bounds.halls
  largest_halls     | 50           | bounds.halls
  irregular_halls   | 300          | bounds.halls
  rings             | 200          | bounds.row_of_rings
  corridor_floors   | 200          | bounds.corridor_floors
}

fn edges_of(layout: Layout, edit rng: random.Rng) -> List<Edge> {
  match layout {
    :smallest_building => building(5, 2, 50)
    :buildings => random_building(0, edit rng)
    :largest_building => building(40, 5, 200)
    :third_staircase => random_building(1, edit rng)
    :square_floors => {
      side = rng.between(5, 30)
      building(rng.between(5, 40), side, side)
    }
    :long_floors => building(rng.between(5, 10), 2, rng.between(200, 2_000))
    :smallest_halls => halls(10, 5)
    :halls => random_halls(edit rng)
    :largest_halls => halls(100, 20)
    :irregular_halls => irregular_halls(edit rng)
    :rings => {
      size = rng.between(20, 150)
      in_a_row(rng.between(10, 100), ring(size), [Edge.fixed(rng.below(size), 0)])
    }
    :corridor_floors => building(rng.between(5, 40), 1, rng.between(50, 200))
  }
}

fn all_trials() -> List<Trial> {
  var trials = List<Trial>()
  for width in 10..=30 { trials.push(:grid(width)) }
  for width in 20..=30 { trials.push(:town(width)) }
  for layout in Layout.all { trials.push(:layout(layout)) }
  trials
}

fn Trial.name(self) -> Text {
  match self {
    :grid(width) => "grid_{width}"
    :town(width) => "town_{width}"
    :layout(layout) => layout.name
  }
}

fn Trial.samples(self) -> Int {
  if self is :layout(layout) { layout.samples } else { samples_per_width }
}

// Draws one sample. A grid or a town is only tried shuffled, and the others in order too.
fn Trial.draw(self, edit rng: random.Rng) -> List<Graph> {
  match self {
    :grid(width) => [shuffled(graph_of(grid(width, width)), edit rng)]
    :town(width) => [shuffled(graph_of(random_town(width, edit rng)), edit rng)]
    :layout(layout) => numberings(edges_of(layout, edit rng), edit rng)
  }
}

fn Trial.allows(self, grown: Growth) -> Bool {
  match self {
    :grid(_) => grown.mean <= bounds.grid and grown.longest <= bounds.grid
    :town(_) => grown.mean <= bounds.town
    :layout(layout) => grown.mean <= layout.bound
  }
}

// A layout's sites are large, so they're compared by a sample of their trips. The mean that's
// returned is always of all the worst site's trips.
fn Trial.worst_growth(self) -> Growth {
  var rng = random.new(7), worst_site = graph_of([]), mean = 0.0, longest = 0.0
  for _ in 0..@samples() {
    for graph in @draw(edit rng) {
      grown = if self is :layout(_) { sampled_growth(graph) } else { growth(graph) }
      longest = max(longest, grown.longest)
      if grown.mean > mean {
        mean = grown.mean
        worst_site = graph
      }
    }
  }

  Growth { mean: growth(worst_site).mean, longest }
}

fn main() -> u8 {
  trials = all_trials()
  names = Env.args().map(arg => "{arg}")
  if not names.all(name => trials.any(trial => trial.name() == name)) { return 2 }
  for trial in trials {
    name = trial.name()
    if not names.is_empty() and not names.has(name) { continue }
    worst = trial.worst_growth()
    Console.print(
      "{name}: mean trip x{worst.mean.to_fixed(2)}, longest x{worst.longest.to_fixed(2)}"
    )
    if not trial.allows(worst) {
      Log.line("the trips of {name} are over their bound")
      return 1
    }
  }

  0
}
