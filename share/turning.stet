// Finds where a run was really lost. Its outlook is the fewest extra moves that it could still end
// with, and a turning point is a placement that raised that.
import ./alternatives { better_than }
import ./board { Board, replay }
import ./plan { Plan }
import ./sequence { Pallet }
import ./yard { count_extra }

pub data TurningPoint {
  key placement: Int,  // counted from 1
  pallet: Pallet,
  lane: Int,
  cost: Int,
  better_lanes: List<Int>,  // those that would have kept the outlook
  better_run: Board,        // which takes the first of them
}

// Unless `is_exact`, a better run may have been missed.
pub data Analysis { unavoidable: Int, points: List<TurningPoint>, is_exact: Bool }

// The placements are a finished run. `known` are other runs of the plan, such as the hindsight run,
// which the search might miss on a large shift.
pub fn analyze(plan: Plan, placements: [Int], known: [List<Int>] = []) -> Analysis {
  played = replay(plan, placements) else panic("the run can be replayed")
  var outlook = count_extra(played.moves), points = List<TurningPoint>(), is_exact = true
  comparable = known.map(run => alternatives.aligned(plan, run, placements))

  // Going backward, each search only has to beat the best that was found after it.
  for at, lane in reverse placements {
    seen = replay(plan, placements[..at]) else panic("so can the start of it")
    better = better_than(plan, placements[..at], lane, outlook, comparable)
    is_exact = is_exact and better.is_exact
    first = better.runs.first() else continue
    points.insert(0, TurningPoint {
      placement: at + 1,
      pallet: seen.at_dock() else panic("each placement has a pallet"),
      lane,
      cost: outlook - better.extra_moves,
      better_lanes: better.runs.map(run => run[at]),
      better_run: replay(plan, first) else panic("a better run has been replayed"),
    })

    outlook = better.extra_moves
  }

  Analysis { unavoidable: outlook, points, is_exact }
}
