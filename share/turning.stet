// Finds where a run was really lost. Its outlook is the fewest extra moves that it could still end
// with, and a turning point is a placement that raised that.
import ./alternatives { better_than }
import ./board { Board, replay }
import ./plan { Plan }
import ./sequence { Pallet }
import ./yard { count_extra }

// `best_lanes` are the best on what was announced, which needn't be the best with hindsight.
pub type Verdict = misjudged(best_lanes: List<Int>) | bad_luck

pub data TurningPoint {
  key placement: Int,  // counted from 1
  pallet: Pallet,
  lane: Int,
  cost: Int,
  better_lanes: List<Int>,  // those that would have kept the outlook
  better_run: Board,        // which takes the first of them
  verdict: Verdict,
}

// Unless `is_exact`, a better run may have been missed.
pub data Analysis { unavoidable: Int, points: List<TurningPoint>, is_exact: Bool }

pub fn Analysis.misjudged(self) -> Int {
  @points.filter(point => point.verdict is :misjudged(_)).sum(point => point.cost)
}

pub fn Analysis.bad_luck(self) -> Int {
  @points.filter(point => point.verdict is :bad_luck).sum(point => point.cost)
}

// The placements are a finished run. `known` are other runs of the plan, such as the hindsight run,
// which the search might miss on a large shift.
pub fn analyze(plan: Plan, placements: [Int], known: [List<Int>] = []) -> Analysis {
  played = replay(plan, placements) else panic("the run can be replayed")
  var outlook = count_extra(played.moves), points = List<TurningPoint>(), is_exact = true
  comparable = known.map(run => alternatives.aligned(plan, run, placements))

  // Going backward, each search only has to beat the best that was found after it.
  for at, lane in reverse placements {
    seen = replay(plan, placements[..at]) else panic("so can the start of it")
    better = better_than(plan, placements[..at], lane, outlook, comparable)
    is_exact = is_exact and better.is_exact
    first = better.runs.first() else continue
    judgment = judge(seen, lane)
    is_exact = is_exact and judgment.is_exact
    points.insert(0, TurningPoint {
      placement: at + 1,
      pallet: seen.at_dock() else panic("each placement has a pallet"),
      lane,
      cost: outlook - better.extra_moves,
      better_lanes: better.runs.map(run => run[at]),
      better_run: replay(plan, first) else panic("a better run has been replayed"),
      verdict: judgment.verdict,
    })

    outlook = better.extra_moves
  }

  Analysis { unavoidable: outlook, points, is_exact }
}

pub data Judgment { verdict: Verdict, is_exact: Bool }

// This is given only the board that the player saw. Even a hint from a search that knew the
// surprises could sway an estimate.
pub fn judge(seen: Board, lane: Int) -> Judgment {
  (announced, earlier) = (seen.known_plan(), seen.placements())
  chosen = alternatives.cheapest_after(announced, earlier + [lane])
  to_beat = chosen.best?.extra_moves else panic("what's announced can be played")
  better = better_than(announced, earlier, lane, to_beat, [])
  best_lanes = better.runs.map(run => run[earlier.size])
  Judgment {
    verdict: if best_lanes.is_empty() { :bad_luck } else { :misjudged(best_lanes) },
    is_exact: chosen.is_exact and better.is_exact,
  }
}
