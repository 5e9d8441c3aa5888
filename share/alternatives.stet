// Asks whether another lane would have done better than the one that was chosen.
import ./board { Board, replay }
import ./plan { capacity, Plan }
import ./search { Found }
import ./sequence { arrivals }
import ./yard { count_extra }

// Up to this many places, pallets can stand in only a few thousand ways, so all of them are tried.
const max_exact_places = 9

// This sets how long a larger shift takes. There's a search for each lane at each placement, and it
// tries each lane for each pallet, so the width has to shrink with the square of both.
const effort = 2_000_000

fn width_for(plan: Plan) -> Size {
  if capacity(plan.depths) <= max_exact_places { return Size.largest() }
  effort / (plan.depths.size * arrivals(plan.steps).size).pow(2)
}

pub fn cheapest_after(plan: Plan, begun: [Int], below: Int = Int.max_value()) -> search.Outcome {
  search.cheapest_run(plan, width_for(plan), begun: begun, below: below)
}

// The crane can make this run to its end, and takes just these extra moves.
pub spec fn is_run_of(plan: Plan, run: [Int], extra_moves: Int) -> Bool {
  replay(plan, run) is some(played)
    and played.is_finished()
    and count_extra(played.moves) == extra_moves
}

// There's a run for each lane that leads to these few extra moves, in the order of the lanes.
pub data Better { extra_moves: Int, runs: List<List<Int>>, is_optimal: Bool }

// The best of the runs that start with `earlier`, go on in a lane other than `chosen`, and take
// fewer extra moves than `to_beat`. The search and `known` propose them, and the crane scores them.
pub fn better_than(
  plan: Plan,
  earlier: [Int],
  chosen: Int,
  to_beat: Int,
  known: [List<Int>],
) -> Better {
  claim result.extra_moves <= to_beat and result.runs.is_empty() == (result.extra_moves == to_beat)
  claim every run in result.runs {
    is_run_of(plan, run, result.extra_moves)
      and run.size > earlier.size
      and run[..earlier.size] == earlier
      and run[earlier.size] != chosen
  }

  seen = replay(plan, earlier) else panic("the earlier placements were made")
  lanes = List.filled_by(plan.depths.size, lane => Int(lane))
  others = lanes.filter(lane => not are_twins(seen, lane, chosen))
  proposed = search_lanes(plan, seen, earlier, others, to_beat, known)

  var better = Better { extra_moves: to_beat, runs: [], is_optimal: proposed.is_optimal }
  for lane in others {
    run = run_through(seen, earlier, lane, proposed.runs) else continue
    extra_moves = score(plan, run)
    if extra_moves < to_beat { better.keep_if_cheapest(run, extra_moves) }
  }

  better
}

fn Better.keep_if_cheapest(edit self, take run: List<Int>, extra_moves: Int) {
  if extra_moves < @extra_moves { (@extra_moves, @runs) = (extra_moves, []) }
  if extra_moves == @extra_moves { @runs.push(run) }
}

// There's at most one run for each set of twins.
data Proposed { runs: List<List<Int>> = [], is_optimal: Bool = true }

// The cheapest run that's known or found for each of these lanes. Twins share one search, so that
// an estimate can't tell them apart.
fn search_lanes(
  plan: Plan,
  seen: Board,
  earlier: [Int],
  lanes: [Int],
  to_beat: Int,
  known: [List<Int>],
) -> Proposed {
  at = earlier.size
  var proposed = Proposed {}, below = to_beat
  for lane in without_twins(seen, lanes) {
    var runs = known.filter(run => run[..at] == earlier and are_twins(seen, run[at], lane))
    outcome = cheapest_after(plan, earlier + [lane], below: below)
    proposed.is_optimal = proposed.is_optimal and outcome.is_optimal
    if outcome.best is some(found) { runs.push(found.placements) }
    scored = runs.map(run => Found { placements: run, extra_moves: score(plan, run) })
    cheapest = scored.min_by(it => it.extra_moves) else continue
    proposed.runs.push(cheapest.placements)

    // Once there's a better run, a lane that only ties with it counts too.
    below = min(below, cheapest.extra_moves + 1)
  }

  proposed
}

// The run that was proposed for this lane or a twin of it, with the two swapped from here on.
fn run_through(seen: Board, earlier: [Int], lane: Int, proposed: [List<Int>]) -> List<Int>? {
  at = earlier.size
  run = try proposed.first_where(it => are_twins(seen, it[at], lane))
  earlier + [lane] + swapped(run[at + 1..], run[at], lane)
}

fn score(plan: Plan, run: [Int]) -> Int {
  claim is_run_of(plan, run, result)

  played = replay(plan, run) else panic("a proposed run can be made")
  if not played.is_finished() { panic("a proposed run goes to the end") }
  count_extra(played.moves)
}

// Nothing can come of choosing one of these rather than the other.
fn are_twins(seen: Board, one: Int, other: Int) -> Bool {
  one == other
    or (seen.depths[one] == seen.depths[other] and is_empty(seen, one) and is_empty(seen, other))
}

// Only the first of each set of twins.
fn without_twins(seen: Board, lanes: [Int]) -> List<Int> {
  lanes.filter(lane => not lanes.any(other => other < lane and are_twins(seen, other, lane)))
}

fn is_empty(seen: Board, lane: Int) -> Bool {
  moves = seen.moves.filter(move => move.lane == lane)
  moves.count(move => move.motion is :store) == moves.count(move => move.motion is :ship)
}

fn swapped(lanes: [Int], one: Int, other: Int) -> List<Int> {
  lanes.map(lane => if lane == one { other } else if lane == other { one } else { lane })
}

// The same run with twins swapped, so that it follows `placements` for as long as it really does.
pub fn aligned(plan: Plan, run: [Int], placements: [Int]) -> List<Int> {
  var renamed: List<Int> = run
  for at, lane in placements {
    seen = replay(plan, placements[..at]) else panic("the placements were made")
    if not are_twins(seen, renamed[at], lane) { break }
    renamed = renamed[..at] + swapped(renamed[at..], renamed[at], lane)
  }

  renamed
}
