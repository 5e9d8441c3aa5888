import ../share/board { fewest_extra_moves, played, random_run }
import ../share/sequence { written }
import ../share/yard { count_extra }

test "three pallets that leave as they came can't share two lanes for free" {
  best = solve(Plan { depths: [3, 3], steps: written("+milk +eggs +fish -milk ?eggs -fish") })
  expect best.extra_moves == 2 and best.is_optimal
}

test "a run that's called the best possible is, however narrow the search" (seed: Int) {
  (made, _) = random_run(seed, largest: 3)
  short = Plan { ..made, steps: made.steps[..min(made.steps.size, 11)] }
  fewest = fewest_extra_moves(short, []) else never
  expect solve(short).extra_moves == fewest and solve(short).is_optimal
  for width in 1..=3 {
    found = solve(short, width: width)
    expect found.extra_moves == fewest or (found.extra_moves > fewest and not found.is_optimal)
  }
}

test "the run that's found can be played, and costs what it says" (seed: Int) {
  (made, _) = random_run(seed)
  best = solve(made, width: 10)
  finished = played(made, best.placements)
  expect finished.is_finished() and count_extra(finished.moves) == best.extra_moves
}
