import random
import ./board { fewest_extra_moves, lanes_of, played, random_placements, random_run }
import ./plan { Depths, lane_name }
import ./search
import ./sequence { arrivals, Step, written }

const monday = "+apples +books +coffee ?apples +drums -coffee +eggs -books -eggs"

fn analysis_of(depths: Depths, shorthand: Str, letters: Str) -> Analysis {
  analyze(Plan { depths, steps: written(shorthand) }, lanes_of(letters))
}

fn letters_of(lanes: [Int]) -> Text { lanes.map(lane_name).join("") }

fn told(analysis: Analysis) -> List<Text> {
  analysis.points.map(it => {
    "{it.placement} {it.pallet.name} in {lane_name(it.lane)}: {letters_of(it.better_lanes)} saves {it.cost}"
  })
}

fn verdicts(analysis: Analysis) -> List<Text> {
  analysis.points.map(it => match it.verdict {
    :misjudged(lanes) => "{letters_of(lanes)} was best"
    :bad_luck => "bad luck"
  })
}

fn shares(analysis: Analysis) -> (Int, Int, Int) {
  (analysis.unavoidable, analysis.misjudged(), analysis.bad_luck())
}

test "Monday is lost at Books and at Eggs, though Coffee is charged too" {
  found = analysis_of([3, 2], monday, "AAABA")
  expect found.unavoidable == 0 and found.is_optimal
  expect told(found) == ["2 books in A: B saves 4", "5 eggs in A: B saves 2"]
  expect found.points.map(it => letters_of(it.better_run.placements())) == ["ABBAA", "AAABB"]
  expect found.points.map(it => count_extra(it.better_run.moves)) == [0, 4]
  expect verdicts(found) == ["bad luck", "B was best"] and shares(found) == (0, 2, 4)
  expect shares(analysis_of([3, 2], monday.replace("?", "-"), "AAABA")) == (0, 6, 0)
}

test "a placement that's never charged can be the turning point" {
  found = analysis_of([2, 2], "+apples +books +coffee -books -apples -coffee", "ABA")
  expect told(found) == ["2 books in B: A saves 2"] and verdicts(found) == ["A was best"]
}

test "a run with extra moves has no turning point if no run could avoid them" {
  steps = "+apples +books +coffee +drums -apples -books -coffee -drums"
  expect analysis_of([2, 2], steps, "AABB")
    == Analysis { unavoidable: 4, points: [], is_optimal: true }
}

test "every lane that would have kept the outlook is named" {
  expect told(analysis_of([2, 2, 2, 1], "+apples +books -apples", "BB"))
    == ["2 books in B: ACD saves 2"]
}

test "a delivery that only fits after a surprise is left out of the verdict" {
  steps = "+apples +books +coffee +drums ?apples +eggs -eggs -coffee"
  found = analysis_of([2, 2], steps, "AABBA")
  expect shares(found) == (2, 2, 0)
  expect told(found) == ["2 books in A: B saves 2"] and verdicts(found) == ["B was best"]
  expect played(Plan { depths: [2, 2], steps: written(steps) }, [0]).known_plan().steps
    == written("+apples +books +coffee +drums -coffee")
}

test "the best lanes on what was announced needn't be those that would have saved moves" {
  found = analysis_of([2, 2, 2], "+apples +books +coffee +drums ?apples -books", "ABCB")
  expect told(found) == ["4 drums in B: C saves 2"] and verdicts(found) == ["AC was best"]
}

// ## Against trying every run

// Unlike a shuffle, this can be as long as a test likes, and often fills the warehouse.
fn busy_run(seed: Int, depths: Depths, pallets: Int) -> (Plan, List<Int>) {
  var rng = random.new(seed), steps = List<Step>(), stored = List<Pallet>()
  for pallet in Pallet.all[..pallets] {
    steps.push(Step { kind: :delivery, pallet })
    stored.push(pallet)
    while stored.size == plan.capacity(depths) or (not stored.is_empty() and rng.chance(0.25)) {
      gone = stored.remove(rng.below(stored.size))
      steps.push(Step { kind: if rng.chance(0.5) { :surprise } else { :announced }, pallet: gone })
    }
  }

  made = Plan { depths, steps }
  (copy made, random_placements(edit rng, made))
}

// The lanes in which the next pallet leaves the fewest extra moves, by trying every run.
fn best_lanes(made: Plan, earlier: [Int]) -> List<Int> {
  fewest = fewest_extra_moves(made, earlier)
  lanes = List.filled_by(made.depths.size, lane => Int(lane))
  lanes.filter(lane => fewest_extra_moves(made, earlier + [lane]) == fewest)
}

const small_shapes: List<Depths> = [[3, 2], [2, 2], [1, 2, 2], [2, 2, 2], [4, 1], [1, 3, 1]]

test "the turning points are the placements that raised the outlook" (seed: Int) {
  (made, placements) = busy_run(seed, small_shapes[seed.floor_mod(small_shapes.size)], 7)
  outlooks = List.filled_by(8, n => fewest_extra_moves(made, placements[..n]) else never)
  found = analyze(made, placements)
  expect found.is_optimal and found.unavoidable == outlooks[0]
  expect found.points.map(it => it.placement)
    == List.filled_by(7, at => at + 1).filter(n => outlooks[n] > outlooks[n - 1])
  for point in found.points {
    at = point.placement - 1
    expect point.cost == outlooks[at + 1] - outlooks[at]
    expect point.pallet == arrivals(made.steps)[at] and point.lane == placements[at]
    expect point.better_lanes == best_lanes(made, placements[..at])
    expect point.better_run.placements()[..at + 1] == placements[..at] + [point.better_lanes[0]]
    expect point.better_run.is_finished() and count_extra(point.better_run.moves) == outlooks[at]
  }
}

// The sequence that a placement is judged on. This asks the check for mistakes what fits.
fn as_announced(made: Plan, pallet: Pallet) -> Plan {
  dock = made.steps.find(Step { kind: :delivery, pallet }) else never
  var steps: List<Step> = made.steps[..dock]
  for step in made.steps[dock..].filter(it => it.kind != :surprise) {
    longer = Plan { ..made, steps: steps + [step] }
    if longer.mistakes().all(mistake => mistake.step is none) { steps.push(step) }
  }

  Plan { ..made, steps }
}

test "a turning point is misjudged just when another lane was better on what was announced" (
  seed: Int,
) {
  (made, placements) = busy_run(seed, small_shapes[seed.floor_mod(small_shapes.size)], 8)
  expect played(made, placements).known_plan() == made
  for point in analyze(made, placements).points {
    best = best_lanes(as_announced(made, point.pallet), placements[..point.placement - 1])
    expect point.verdict == if best.has(point.lane) { Verdict.bad_luck } else { :misjudged(best) }
  }
}

// ## Large shifts

test "the largest shift, where every collection is a surprise, has nothing misjudged" {
  set_time_limit(2m)
  steps = Pallet.all.map(pallet => Step { kind: :delivery, pallet })
    + Pallet.all.map(pallet => Step { kind: :surprise, pallet })
  made = Plan { depths: [6, 6, 6, 6, 6, 6], steps }
  expect shares(analyze(made, List.filled_by(24, at => at / 6))) == (72, 0, 48)
}

// These lanes can be filled in more ways than any others with nine places.
test "nine places are exact, even with every pallet" {
  (made, placements) = busy_run(each(1..=3), [1, 1, 2, 2, 3], 24)
  found = analyze(made, placements)
  plain = search.cheapest_run(made, 10_000, looks_ahead: false)
  expect found.is_optimal and found.unavoidable == plain.best?.extra_moves
}

test "estimates add up, stay within a known run, and never tell empty lanes apart" {
  set_time_limit(2m)
  (made, placements) = busy_run(each(1..=4), [4, 4, 4, 4, 4], 24)
  hindsight = search.cheapest_run(made, 3_000).best else never
  found = analyze(made, placements, known: [copy hindsight.placements])
  expect found.unavoidable <= hindsight.extra_moves
  expect found.unavoidable + found.points.sum(it => it.cost)
    == count_extra(played(made, placements).moves)
  expect found.points.all(it => it.cost > 0 and it.placement > 1)

  // The same run in other lanes is no worse, and no better.
  mirrored = hindsight.placements.map(lane => 4 - lane)
  expect analyze(made, mirrored, known: [copy hindsight.placements]).points
    .all(it => it.placement > 1)
}

test "a larger shift is only called optimal if a search of every run agrees" {
  set_time_limit(2m)
  var optimal = 0
  for seed in 0..12 {
    (made, placements) = busy_run(seed, [3, 4, 5], 24)
    found = analyze(made, placements)
    if not found.is_optimal { continue }
    optimal += 1
    for placed in [0, 3, 6, 12] {
      plain = search.cheapest_run(made, 100_000, begun: placements[..placed], looks_ahead: false)
      risen = found.points.filter(it => it.placement <= placed).sum(it => it.cost)
      expect found.unavoidable + risen == plain.best?.extra_moves
    }
  }

  expect 0 < optimal < 12
}
