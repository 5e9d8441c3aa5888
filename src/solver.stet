// Finds a shift's hindsight run: the cheapest that the search can find, knowing every collection.
import server/http
import ../share/plan { Plan }
import ../share/search

const usual_width = 1_500

// Unless `is_optimal`, the search had to give up on an attempt that might have done better.
pub data Solution { placements: List<Int>, extra_moves: Int, is_optimal: Bool }

// The plan has to be playable. A large one takes over 100 ms, so other calls are served meanwhile.
// That needs a port, which keeps this out of transactions, where every other save would wait.
pub fn best_run(request: http.Request, plan: Plan) -> Solution {
  request.compute(() => solve(plan))
}

fn solve(plan: Plan, width: Size = usual_width) -> Solution {
  outcome = search.cheapest_run(plan, width)
  best = outcome.best else panic("a playable plan can be finished")
  Solution {
    placements: best.placements,
    extra_moves: best.extra_moves,
    is_optimal: outcome.is_exact,
  }
}
