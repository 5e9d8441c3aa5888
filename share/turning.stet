// Finds where a run was really lost. Its outlook is the fewest extra moves that it could still end
// with, and a turning point is a placement that raised that.
import ./alternatives { better_than, is_run_of }
import ./board { Board, replay }
import ./plan { Plan }
import ./rulebook
import ./sequence { Pallet }
import ./yard { count_extra }

// `best_lanes` are the best on what was announced, which needn't be the best with hindsight.
pub type Verdict = misjudged(best_lanes: List<Int>) | bad_luck

pub data TurningPoint {
  key placement: Int,  // counted from 1
  pallet: Pallet,
  lane: Int,
  cost: Int,
  better_lanes: List<Int>,  // those that would have kept the outlook
  better_run: Board,        // which takes the first of them
  verdict: Verdict,
}

// It's a placement of this run. Each better lane is another one, and leads from the same earlier
// placements to a run that's as good as the better run, which takes the first of them.
pub spec fn TurningPoint.is_true_of(self, plan: Plan, placements: [Int]) -> Bool {
  at = @placement - 1
  if placements.get(at) != @lane or @better_lanes.is_empty() { return false }
  replay(plan, placements[..at])?.at_dock() == @pallet
    and (any run: List<Int> {
      replay(plan, run) == @better_run
        and run.size > at
        and run[..at] == placements[..at]
        and run[at] == @better_lanes[0]
    })
    and @better_run.is_finished()
    and every lane in @better_lanes {
      lane != @lane and any run: List<Int> {
        is_run_of(plan, run, count_extra(@better_run.moves))
          and run.size > at
          and run[..at] == placements[..at]
          and run[at] == lane
      }
    }
}

// Its verdict comes from the board that its player saw, and from nothing else. The one exception is
// an estimate with no surprise still to come.
pub spec fn TurningPoint.is_judged_fairly(
  self,
  plan: Plan,
  placements: [Int],
  is_optimal: Bool,
) -> Bool {
  1 <= @placement <= placements.size
    and replay(plan, placements[..@placement - 1]) is some(seen)
    and (@verdict == judge(seen, placements[@placement - 1]).verdict
      or not (is_optimal or rulebook.has_surprise_to_come(plan, @placement - 1)))
}

// With no surprise still to come it's misjudged, and its best lanes are those that would have kept
// the outlook.
spec fn TurningPoint.is_judged_by_better_lanes_if_all_announced(self, plan: Plan) -> Bool {
  @placement >= 1
    and (rulebook.has_surprise_to_come(plan, @placement - 1)
      or @verdict == :misjudged(@better_lanes))
}

// They're in order, and each better run is cheaper by its point's cost than the next one, or than
// the run itself.
spec fn lead_up_to(points: [TurningPoint], extra_moves: Int) -> Bool {
  every nth, point in points {
    saved_from = count_extra(point.better_run.moves) + point.cost
    point.cost > 0 and match points.get(nth + 1) {
      some(next) =>
        point.placement < next.placement and saved_from == count_extra(next.better_run.moves)
      none => saved_from == extra_moves
    }
  }
}

// Unless `is_optimal`, a better run may have been missed, and these are estimates.
pub data Analysis { unavoidable: Int, points: List<TurningPoint>, is_optimal: Bool }

pub fn Analysis.misjudged(self) -> Int {
  @points.filter(point => point.verdict is :misjudged(_)).sum(point => point.cost)
}

pub fn Analysis.bad_luck(self) -> Int {
  @points.filter(point => point.verdict is :bad_luck).sum(point => point.cost)
}

// The placements are a finished run. `known` are other runs of the plan, such as the hindsight run,
// which the search might miss on a large shift.
pub fn analyze(plan: Plan, placements: [Int], known: [List<Int>] = []) -> Analysis {
  // The three parts add up to the run's extra moves, and the crane can show each saving.
  claim replay(plan, placements) is some(run)
    and result.unavoidable + result.misjudged() + result.bad_luck() == count_extra(run.moves)
    and lead_up_to(result.points, count_extra(run.moves))
  claim every point in result.points {
    point.is_true_of(plan, placements)
      and point.is_judged_fairly(plan, placements, result.is_optimal)
  }

  claim every point in result.points { point.is_judged_by_better_lanes_if_all_announced(plan) }

  played = replay(plan, placements) else panic("the run can be replayed")
  var outlook = count_extra(played.moves), points = List<TurningPoint>(), is_optimal = true
  comparable = known.map(run => alternatives.aligned(plan, run, placements))

  // Going backward, each search only has to beat the best that was found after it.
  for at, lane in reverse placements {
    invariant outlook + points.sum(point => point.cost) == count_extra(played.moves)
    invariant lead_up_to(points, count_extra(played.moves))
    invariant match points.first() {
      some(next) => next.placement > at and outlook == count_extra(next.better_run.moves)
      none => true
    }

    invariant every point in points {
      point.is_true_of(plan, placements) and point.is_judged_fairly(plan, placements, is_optimal)
    }

    invariant every point in points { point.is_judged_by_better_lanes_if_all_announced(plan) }

    seen = replay(plan, placements[..at]) else panic("so can the start of it")
    better = better_than(plan, placements[..at], lane, outlook, comparable)
    is_optimal = is_optimal and better.is_optimal
    first = better.runs.first() else continue
    better_lanes = better.runs.map(run => run[at])
    judgment = judge_point(plan, seen, at, lane, better_lanes)
    is_optimal = is_optimal and judgment.is_optimal
    points.insert(0, TurningPoint {
      placement: at + 1,
      pallet: seen.at_dock() else panic("each placement has a pallet"),
      lane,
      cost: outlook - better.extra_moves,
      better_lanes,
      better_run: replay(plan, first) else panic("a better run has been replayed"),
      verdict: judgment.verdict,
    })

    outlook = better.extra_moves
  }

  proof each_is_misjudged_or_bad_luck(points)
  Analysis { unavoidable: outlook, points, is_optimal }
}

proof fn each_is_misjudged_or_bad_luck(points: [TurningPoint]) {
  claim points.sum(point => point.cost)
    == points.filter(point => point.verdict is :misjudged(_)).sum(point => point.cost)
      + points.filter(point => point.verdict is :bad_luck).sum(point => point.cost)

  if points.size > 0 { each_is_misjudged_or_bad_luck(points[..points.size - 1]) }
}

pub data Judgment { verdict: Verdict, is_optimal: Bool }

// With no surprise to come, `judge` searches the same plan that `better_lanes` came from. If they
// disagree, one search missed a run, and the verdict follows the runs that the review shows.
fn judge_point(plan: Plan, seen: Board, placed: Size, lane: Int, better_lanes: [Int]) -> Judgment {
  judgment = judge(seen, lane)
  as_shown = Verdict.misjudged(better_lanes)
  if not is_all_announced(plan, placed) or judgment.verdict == as_shown { return judgment }
  Judgment { verdict: as_shown, is_optimal: false }
}

// Whether all that's left is announced, once this many pallets are placed.
fn is_all_announced(plan: Plan, placed: Size) -> Bool {
  claim result == not rulebook.has_surprise_to_come(plan, placed)

  last = plan.steps.find_last_where(step => step.kind is :surprise) else return true
  plan.steps[..last].count(step => step.is_delivery()) <= placed
}

// This is given only the board that the player saw. Even a hint from a search that knew the
// surprises could sway an estimate.
pub fn judge(seen: Board, lane: Int) -> Judgment {
  (announced, earlier) = (seen.known_plan(), seen.placements())
  chosen = alternatives.cheapest_after(announced, earlier + [lane])
  to_beat = chosen.best?.extra_moves else panic("what's announced can be played")
  better = better_than(announced, earlier, lane, to_beat, [])
  best_lanes = better.runs.map(run => run[earlier.size])
  Judgment {
    verdict: if best_lanes.is_empty() { :bad_luck } else { :misjudged(best_lanes) },
    is_optimal: chosen.is_optimal and better.is_optimal,
  }
}
