import ./board { fewest_extra_moves, played, random_run }
import ./sequence { written }
import ./yard { count_extra }

test "a search keeps the placements that it's given, and finds nothing that isn't below its bound" {
  made = Plan { depths: [2, 2], steps: written("+milk +eggs +fish -eggs -milk -fish") }
  looks_ahead = each(true, false)
  expect cheapest_run(made, 9, looks_ahead: looks_ahead).best
    == Found { placements: [0, 0, 1], extra_moves: 0 }
  expect cheapest_run(made, 9, begun: [1, 0], looks_ahead: looks_ahead).best
    == Found { placements: [1, 0, 0], extra_moves: 2 }
  nothing = Outcome { best: none, is_optimal: true }
  expect cheapest_run(made, 9, begun: [1, 0], below: 2, looks_ahead: looks_ahead) == nothing
  expect cheapest_run(made, 9, begun: [0, 0, 0], looks_ahead: looks_ahead) == nothing
}

test "an outcome that's called optimal is, wherever the search begins" (
  seed: Int,
  looks_ahead: Bool,
) {
  (made, placements) = random_run(seed, largest: 3)
  begun = placements[..max(placements.size - 6, 0)]
  fewest = fewest_extra_moves(made, begun) else never
  for width in [1, 2, 3, 1_000] {
    for below in [fewest, fewest + 1, 1_000] {
      outcome = cheapest_run(made, width, begun: begun, below: below, looks_ahead: looks_ahead)
      expect outcome.is_optimal or width < 1_000
      if outcome.is_optimal {
        expect outcome.best?.extra_moves == if fewest < below { some(fewest) } else { none }
      }

      best = outcome.best else continue
      expect best.placements[..begun.size] == begun and best.extra_moves < below
      expect count_extra(played(made, best.placements).moves) == best.extra_moves
    }
  }
}
