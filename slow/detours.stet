// Plans buildings, rows of halls and their relatives, each in order and shuffled. It prints the
// worst growth of the mean trip, which README.md quotes, and fails if any is over its bound.
// Arguments name the shapes to try, where the default is all of them.
import orient { Edge }
import random
import ../tests/graphs { graph_of, ring, shuffled }
import ../tests/sites { building, halls, in_a_row, irregular_halls, random_building, random_halls }
import ../tests/trip_lengths { growth, sampled_growth }

// A ring or a single corridor has just one lane, which forces longer trips.
table Shape         | samples: Int | max_growth: F64 {
  smallest_building | 5_000        | 2.0
  buildings         | 1_000        | 2.0
  largest_building  | 50           | 2.0
  third_staircase   | 200          | 2.0
  square_floors     | 200          | 2.0
  long_floors       | 100          | 2.0
  smallest_halls    | 5_000        | 1.5
  halls             | 500          | 1.5
  largest_halls     | 50           | 1.5
  irregular_halls   | 300          | 1.5
  rings             | 200          | 2.5
  corridor_floors   | 200          | 5.0
}

fn edges_of(shape: Shape, edit rng: random.Rng) -> List<Edge> {
  match shape {
    :smallest_building => building(5, 2, 50)
    :buildings => random_building(0, edit rng)
    :largest_building => building(40, 5, 200)
    :third_staircase => random_building(1, edit rng)
    :square_floors => {
      side = rng.between(5, 30)
      building(rng.between(5, 40), side, side)
    }
    :long_floors => building(rng.between(5, 10), 2, rng.between(200, 2_000))
    :smallest_halls => halls(10, 5)
    :halls => random_halls(edit rng)
    :largest_halls => halls(100, 20)
    :irregular_halls => irregular_halls(edit rng)
    :rings => {
      size = rng.between(20, 150)
      in_a_row(rng.between(10, 100), ring(size), [Edge.fixed(rng.below(size), 0)])
    }
    :corridor_floors => building(rng.between(5, 40), 1, rng.between(50, 200))
  }
}

// Finds the worst site by a sample of its trips, and then measures all of them.
fn worst_growth(shape: Shape) -> F64 {
  var rng = random.new(7), worst = graph_of([]), highest = 0.0
  for _ in 0..shape.samples {
    in_order = graph_of(edges_of(shape, edit rng))
    for graph in [in_order, shuffled(in_order, edit rng)] {
      grown = sampled_growth(graph).mean
      if grown > highest {
        highest = grown
        worst = graph
      }
    }
  }

  growth(worst).mean
}

fn main() -> u8 {
  names = Env.args().map(arg => "{arg}")
  if names.any(name => Shape.from_name(name) is none) { return 2 }
  for shape in Shape.all {
    if not names.is_empty() and not names.has(shape.name) { continue }
    worst = worst_growth(shape)
    Console.print("{shape.name}: mean trip x{worst.to_fixed(2)}")
    if worst > shape.max_growth { return 1 }
  }

  0
}
