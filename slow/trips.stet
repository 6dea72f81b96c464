// Plans grids and towns of every size that short trips are promised for, in many numberings. It
// prints the worst trips, which README.md quotes, and fails if any grew by more than half.
import orient { Edge }
import random
import ../tests/graphs { graph_of, grid, shuffled }
import ../tests/sites { town }
import ../tests/trip_lengths { Growth, growth }

const samples = 300
const max_growth = 1.5

fn worst_growth(title: Str, draw: fn(edit random.Rng) -> List<Edge>) -> Growth {
  var rng = random.new(7), mean = 0.0, longest = 0.0
  for _ in 0..samples {
    grown = growth(shuffled(graph_of(draw(edit rng)), edit rng))
    mean = max(mean, grown.mean)
    longest = max(longest, grown.longest)
  }

  Console.print("{title}: mean trip x{mean.to_fixed(2)}, longest x{longest.to_fixed(2)}")
  Growth { mean, longest }
}

fn main() -> u8 {
  for width in 10..=30 {
    worst = worst_growth("grid of {width}", (edit _) => grid(width, width))
    if worst.mean > max_growth or worst.longest > max_growth { return 1 }
  }

  for width in 20..=30 {
    worst =
      worst_growth("town of {width}", (edit rng) => town(width, rng.between(20, 30), edit rng))
    if worst.mean > max_growth { return 1 }
  }

  0
}
