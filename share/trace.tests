import ./board { played, random_run, replay }
import ./plan { Plan }
import ./sequence { arrivals, collected_at, written }
import ./yard { count_extra }

test "a pallet that's in the way twice is charged twice" {
  made = Plan { depths: [3, 1], steps: written("+milk +eggs +fish ?eggs -milk") }
  expect charges(played(made, [0, 0, 0])) == [
    Charge {
      pallet: :fish,
      placement: 3,
      lane: 0,
      stored_at: 2,
      blocked: written("?eggs -milk"),
      extra_moves: 4,
      clear_lanes: [1],
    },
  ]
  expect charges(played(made, [0, 0, 1])).is_empty()
}

test "a lane is only called clear if it had room, and nothing in it left sooner" {
  // When the wine comes, A and B have pallets that leave first, C is full, D has been emptied, and
  // E's pallet stays for good.
  steps = written("+milk +eggs +fish +tents +books -tents +wine -milk -eggs")
  found = charges(played(Plan { depths: [2, 2, 1, 1, 2], steps }, [0, 1, 2, 3, 4, 0]))
  expect found.size == 1 and found[0].clear_lanes == [3, 4]
}

test "every extra move is charged once, to a placement that the player made" (seed: Int) {
  (made, placements) = random_run(seed)
  finished = played(made, placements)
  expect charges(finished).sum(charge => charge.extra_moves) == count_extra(finished.moves)
  for charge in charges(finished) {
    expect charge.pallet == arrivals(made.steps)[charge.placement - 1]
    expect charge.lane == placements[charge.placement - 1]
      and not charge.clear_lanes.has(charge.lane)
    expect charge.extra_moves == 2 * charge.blocked.size
  }
}

test "the clear lanes are all those where the pallet would have fitted and blocked nothing" (
  seed: Int,
) {
  (made, placements) = random_run(seed, largest: 4)
  goes = arrivals(made.steps).map(pallet => collected_at(made.steps, pallet) else made.steps.size)
  for charge in charges(played(made, placements)) {
    earlier = placements[..charge.placement - 1]
    comes = made.steps.find(Step { kind: :delivery, pallet: charge.pallet }) else never
    for lane in 0..made.depths.size {
      var is_clear = replay(made, earlier + [lane]) is not none
      for other, other_lane in earlier {
        if other_lane == lane and comes < goes[other] < goes[earlier.size] { is_clear = false }
      }

      expect charge.clear_lanes.has(lane) == is_clear
    }
  }
}
