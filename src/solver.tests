import ../share/board { fewest_extra_moves, played, random_run, shift_with_free_run }
import ../share/sequence { written }
import ../share/yard { count_extra }

test "three pallets that leave as they came can't share two lanes for free" {
  hindsight = solve(Plan { depths: [3, 3], steps: written("+milk +eggs +fish -milk ?eggs -fish") })
  expect hindsight.extra_moves == 2 and hindsight.is_optimal
}

test "a run that's called the best possible is, however narrow the search" (seed: Int) {
  (made, _) = random_run(seed, largest: 3)
  short = Plan { ..made, steps: made.steps[..min(made.steps.size, 11)] }
  fewest = fewest_extra_moves(short, []) else never
  expect solve(short).extra_moves == fewest and solve(short).is_optimal
  for width in 1..=3 {
    found = solve(short, width: width, rounds: 0)
    expect found.extra_moves == fewest or (found.extra_moves > fewest and not found.is_optimal)
  }
}

test "the run that's found can be played, and costs what it says" (seed: Int) {
  (made, _) = random_run(seed)
  hindsight = solve(made, width: 10, rounds: 1)
  finished = played(made, hindsight.placements)
  expect finished.is_finished() and count_extra(finished.moves) == hindsight.extra_moves
}

// ## Large shifts

test "a search that misses a run with no extra moves doesn't call its own the best possible" (
  seed: Int,
) {
  found = solve(shift_with_free_run(seed).0, width: each(1, 20), rounds: each(0, 1))
  expect found.is_optimal == (found.extra_moves == 0)
}

// The seeds are fixed, since the search doesn't promise to find every such run.
test "a run with no extra moves is found in each of forty large shifts that have one" {
  set_time_limit(2m)
  var missed = List<Int>()
  for seed in 0..40 {
    (made, placements) = shift_with_free_run(seed)
    expect count_extra(played(made, placements).moves) == 0
    if solve(made).extra_moves > 0 { missed.push(seed) }
  }

  expect missed == []
}
