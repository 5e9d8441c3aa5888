// Looks for the cheapest run of a plan, knowing every collection. It's a beam search: after each
// delivery it keeps only the cheapest ways to have got that far.
import server/http
import ../share/plan { Plan }
import ../share/sequence { arrivals, Step }
import ../share/yard { Depth }

const usual_width = 1_500

// Unless `is_optimal`, the search had to give up on an attempt that might have done better.
pub data Solution { placements: List<Int>, extra_moves: Int, is_optimal: Bool }

// A set of pallets has a bit for each, in the order that they arrive. `present` are those in the
// warehouse when this one comes, and `leaving_first` are the ones that it would block.
data Arrival { bit: u32, present: u32, leaving_first: u32 }

data Attempt { lanes: List<(Depth, u32)>, placements: List<Int> = [], extra_moves: Int = 0 }

// The plan has to be playable. A large one takes over 100 ms, so other calls are served meanwhile.
// That needs a port, which keeps this out of transactions, where every other save would wait.
pub fn best_run(request: http.Request, plan: Plan) -> Solution {
  request.compute(() => solve(plan))
}

fn solve(plan: Plan, width: Size = usual_width) -> Solution {
  var attempts: List<Attempt> = [Attempt { lanes: plan.depths.map(depth => (depth, u32(0))) }]
  var cheapest_dropped = Int.max_value()
  for arrival in describe_arrivals(plan.steps) {
    attempts = extended(attempts, arrival).sorted_by(attempt => attempt.extra_moves)
    if attempts.size > width {
      cheapest_dropped = min(cheapest_dropped, attempts[width].extra_moves)
      attempts.truncate(width)
    }
  }

  Attempt { placements, extra_moves, .. } = attempts[0]
  Solution { placements, extra_moves, is_optimal: extra_moves <= cheapest_dropped }
}

fn describe_arrivals(steps: [Step]) -> List<Arrival> {
  pallets = arrivals(steps)
  comes = pallets.map(pallet => steps.find(Step { kind: :delivery, pallet }) else never)
  goes = pallets.map(pallet => sequence.collected_at(steps, pallet) else steps.size)
  List.filled_by(pallets.size, new => {
    var arrival = Arrival { bit: u32(1) << new, present: 0, leaving_first: 0 }
    for earlier in 0..new {
      if goes[earlier] < comes[new] { continue }
      arrival.present |= u32(1) << earlier
      if goes[earlier] < goes[new] { arrival.leaving_first |= u32(1) << earlier }
    }

    arrival
  })
}

// Tries the pallet in every lane. Attempts that leave the same pallets together in equally deep
// lanes have the same future, so only the cheapest of those is kept.
fn extended(attempts: [Attempt], arrival: Arrival) -> List<Attempt> {
  var cheapest = Map<List<(Depth, u32)>, Attempt>()
  for attempt in attempts {
    remaining = attempt.lanes.map(((depth, pallets)) => (depth, pallets & arrival.present))
    for lane, (depth, pallets) in remaining {
      if pallets.count_ones() >= depth { continue }
      extra_moves = attempt.extra_moves + 2 * Int((pallets & arrival.leaving_first).count_ones())
      var lanes = copy remaining
      lanes[lane].1 |= arrival.bit
      layout = lanes.sorted()
      if cheapest.get(layout) is some(rival) and rival.extra_moves <= extra_moves { continue }
      cheapest[layout] = Attempt { lanes, placements: attempt.placements + [lane], extra_moves }
    }
  }

  cheapest.values()
}
