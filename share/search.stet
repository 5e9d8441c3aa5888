// Looks for the cheapest run of a plan, knowing every collection. It's a beam search: after each
// delivery it keeps only the most promising ways to have got that far.
import ./plan { Plan }
import ./sequence { arrivals, Step }
import ./yard { Depth }

pub data Found { placements: List<Int>, extra_moves: Int }

// Unless `is_optimal`, the search had to give up on an attempt that might have done better.
pub data Outcome { best: Found?, is_optimal: Bool }

// A set of pallets has a bit for each, in the order that they arrive. `present` are those in the
// warehouse when this one comes, and `leaving_first` are the ones that it would block.
pub data Arrival { bit: u32, present: u32, leaving_first: u32 }

pub fn Arrival.cost_in_front_of(self, pallets: u32) -> Int {
  2 * Int((pallets & @leaving_first).count_ones())
}

data Attempt {
  lanes: List<(Depth, u32)>,
  placements: List<Int> = [],
  extra_moves: Int = 0,
  foreseen: Int = 0,  // what the pallets to come are sure to cost
}

fn Attempt.at_least(self) -> Int { @extra_moves + @foreseen }

// Of the runs that start with `begun` and take fewer extra moves than `below`. It keeps `width`
// attempts at a time. Looking ahead takes longer for each, but makes a narrow search much better.
// Only tests turn it off, for a plainer search to check the others against.
pub fn cheapest_run(
  plan: Plan,
  width: Size,
  begun: [Int] = [],
  below: Int = Int.max_value(),
  looks_ahead: Bool = true,
) -> Outcome {
  var attempts: List<Attempt> = [Attempt { lanes: plan.depths.map(depth => (depth, u32(0))) }]
  var cheapest_dropped = below
  described = describe_arrivals(plan.steps)
  for at, arrival in described {
    attempts = extended(attempts, arrival, begun.get(at))
    if looks_ahead {
      for edit attempt in attempts {
        attempt.foreseen = foresee(attempt.lanes, described[at + 1..])
      }
    }

    attempts.retain(attempt => attempt.at_least() < below)
    attempts.sort_by(attempt => attempt.at_least())
    if attempts.size > width {
      cheapest_dropped = min(cheapest_dropped, attempts[width].at_least())
      attempts.truncate(width)
    }
  }

  best =
    attempts.first().map(it => Found { placements: it.placements, extra_moves: it.extra_moves })
  Outcome { best, is_optimal: (best?.extra_moves else below) <= cheapest_dropped }
}

// Each later pallet has to go in front of what's now in some lane, less whatever has left by then.
fn foresee(lanes: [(Depth, u32)], later: [Arrival]) -> Int {
  later.sum(arrival => {
    var least: Int? = none
    for (depth, pallets) in lanes {
      if (pallets & arrival.present).count_ones() >= depth { continue }
      cost = arrival.cost_in_front_of(pallets)
      least = min(least else cost, cost)
    }

    least else panic("a playable plan always has room")
  })
}

pub fn describe_arrivals(steps: [Step]) -> List<Arrival> {
  pallets = arrivals(steps)
  comes = pallets.map(pallet => steps.find(Step { kind: :delivery, pallet }) else never)
  goes = pallets.map(pallet => sequence.collected_at(steps, pallet) else steps.size)
  List.filled_by(pallets.size, new => {
    var arrival = Arrival { bit: u32(1) << new, present: 0, leaving_first: 0 }
    for earlier in 0..new {
      if goes[earlier] < comes[new] { continue }
      arrival.present |= u32(1) << earlier
      if goes[earlier] < goes[new] { arrival.leaving_first |= u32(1) << earlier }
    }

    arrival
  })
}

// Tries the pallet in every lane, unless one is `chosen`. Attempts that leave the same pallets
// together in equally deep lanes have the same future, so only the cheapest of those is kept.
fn extended(attempts: [Attempt], arrival: Arrival, chosen: Int?) -> List<Attempt> {
  var cheapest = Map<List<(Depth, u32)>, Attempt>()
  for attempt in attempts {
    remaining = attempt.lanes.map(((depth, pallets)) => (depth, pallets & arrival.present))
    for lane, (depth, pallets) in remaining {
      if pallets.count_ones() >= depth or (chosen is some(only) and lane != only) { continue }
      extra_moves = attempt.extra_moves + arrival.cost_in_front_of(pallets)
      var lanes = copy remaining
      lanes[lane].1 |= arrival.bit
      layout = lanes.sorted()
      if cheapest.get(layout) is some(rival) and rival.extra_moves <= extra_moves { continue }
      cheapest[layout] = Attempt { lanes, placements: attempt.placements + [lane], extra_moves }
    }
  }

  cheapest.values()
}
