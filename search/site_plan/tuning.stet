// The traffic simulation's tuned numbers and formulas, and the schedule that follows from them.
//
// They were tuned on grids, towns, buildings, wheels and random graphs. A poor choice may only
// spoil one plan in thousands, so run slow/trips.stet after changing anything in this file.
part of traffic

// Roughly the first round's toll for going against the busiest edge, where an edge itself costs 1.
const first_top_toll = 3.0

// The last round's toll for each unit of `hindrance`.
const last_rate = 50.0

// How much of an edge's traffic still counts a round later.
const share_remembered = 0.7

// The work that a simulation aims for, as its edges times its rounds. If the rate rises too fast,
// one end of a lane can settle against the other. That's likeliest on a small site, which this
// gives more rounds.
const edge_rounds = 5_000_000
const fewest_rounds = 48
const most_rounds = 128

// How many rounds at the end are all local, to give a zone's own traffic time to win its ways back.
const last_local_rounds = 16

// How many rounds of trips are tried each way, to see whether a zone should be turned around.
const trial_rounds = 3

// How many times cheaper turning has to make those trips. A zone's lanes may line up with its
// neighbors', so a small gain isn't worth having.
const least_gain = 1.2

// How much someone is in the way of an edge's oncoming traffic.
//
// The larger side counts a little too, so it leaves a lane to the smaller if it has another. And a
// busy edge counts for more, since the way around one, such as a staircase, may be very long.
fn hindrance(alongside: F64, oncoming: F64) -> F64 {
  share = oncoming / (oncoming + alongside + 1.0)
  share * share * oncoming.sqrt()
}

// `rate` is the toll for each unit of hindrance. In a local round, everyone stays in their zone.
type Round { rate: F64, is_local: Bool }

// The rate grows by the same factor in each round, and every other round is local.
fn schedule(graph: Graph) -> List<Round> {
  proved require not graph.edges.is_empty()

  rounds = (edge_rounds / graph.edges.size).clamp(fewest_rounds, most_rounds)

  // The busiest edge's traffic grows with the nodes, and its hindrance with the root of that.
  first_rate = first_top_toll / F64(graph.node_count).sqrt()
  List.filled_by(rounds, round => Round {
    rate: first_rate * (last_rate / first_rate).pow(F64(round) / F64(rounds - 1)),
    is_local: round % 2 == 1 or round >= rounds - last_local_rounds,
  })
}
