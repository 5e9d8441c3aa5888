// Finds a shift's hindsight run: the cheapest that the search can find, knowing every collection.
import server/http
import ../share/plan { Plan }
import ../share/search
import ./annealing

// This settles nearly every shuffled shift of nine places, which then needs no annealing.
const first_width = 100

// The editor searches after each change, so these two keep the largest shift to about 0.2 s, which
// they share about evenly. On 160 large shuffled shifts, more rounds found no better run. Nor did
// ten times the width, which took five times as long and only ruled out a better one more often.
const usual_width = 1_500
const usual_rounds = 30

// Unless `is_optimal`, the search had to give up on an attempt that might have done better.
pub data Hindsight { placements: List<Int>, extra_moves: Int, is_optimal: Bool }

// The plan has to be playable. A large one takes over 100 ms, so other calls are served meanwhile.
// That needs a port, which keeps this out of transactions, where every other save would wait.
pub fn hindsight(request: http.Request, plan: Plan) -> Hindsight {
  request.compute(() => solve(plan))
}

// A narrow search settles most small shifts. On the rest, annealing finds a good run, and a wide
// search then tries to beat that or to rule out anything better. Tests pass a smaller `width` and
// fewer `rounds`, to see a search that misses.
fn solve(plan: Plan, width: Size = usual_width, rounds: Int = usual_rounds) -> Hindsight {
  var outcome = search.cheapest_run(plan, min(width, first_width))
  var cheapest = outcome.best else panic("a playable plan can be finished")
  if not outcome.is_optimal {
    cheapest = annealing.improved(plan, cheapest, rounds)
    outcome = search.cheapest_run(plan, width, below: cheapest.extra_moves)
    cheapest = outcome.best else cheapest
  }

  Hindsight {
    placements: cheapest.placements,
    extra_moves: cheapest.extra_moves,
    is_optimal: outcome.is_optimal,
  }
}
