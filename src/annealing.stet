// Improves a run by simulated annealing. It moves pallets between lanes at random, and grows less
// and less willing to keep a change for the worse. Unlike the beam search, it can undo an early
// placement, but it never knows that its run is the best.
import random
import ../share/plan { Plan }
import ../share/search { Arrival, Found }

const changes_per_round = 20_000

// A change that costs this many extra moves is kept about one time in three.
const first_temperature = 1.4
const last_temperature = 0.3

// In a full warehouse, the way to a better run may lead through an overfilled lane. So that's
// allowed, at this price for each pallet that wouldn't fit.
const overflow_price = 3

// `pallets` are all those that go in this lane, at any time.
data Lane { pallets: u32, extra_moves: Int = 0, overflow: Int = 0 }

fn Lane.price(self) -> Int { @extra_moves + overflow_price * @overflow }

fn lane_of(pallets: u32, depth: Int, arrivals: [Arrival]) -> Lane {
  var lane = Lane { pallets }
  for arrival in arrivals {
    if pallets & arrival.bit == 0 { continue }
    lane.extra_moves += arrival.cost_in_front_of(pallets)
    if (pallets & arrival.present).count_ones() >= depth { lane.overflow += 1 }
  }

  lane
}

// The same plan always gets the same run, so that Publish saves the one that the editor told of.
pub fn improved(plan: Plan, start: Found, rounds: Int) -> Found {
  arrivals = search.describe_arrivals(plan.steps)
  var rng = random.new(0), best = copy start, placements = copy start.placements
  var lanes = List.filled_by(plan.depths.size, lane => {
    var pallets = u32(0)
    for at, arrival in arrivals {
      if placements[at] == lane { pallets |= arrival.bit }
    }

    lane_of(pallets, plan.depths[lane], arrivals)
  })

  for change in 0..rounds * changes_per_round {
    if best.extra_moves == 0 { break }
    cooled = F64(change % changes_per_round) / F64(changes_per_round)
    temperature = first_temperature + cooled * (last_temperature - first_temperature)

    // One pallet goes to another lane, either by itself or in exchange for a second.
    one = rng.below(arrivals.size)
    other = if rng.chance(0.5) { one } else { rng.below(arrivals.size) }
    (from, to) =
      (placements[one], if other == one { rng.below(lanes.size) } else { placements[other] })
    if from == to { continue }
    moved = arrivals[one].bit | arrivals[other].bit
    left = lane_of(lanes[from].pallets ^ moved, plan.depths[from], arrivals)
    entered = lane_of(lanes[to].pallets ^ moved, plan.depths[to], arrivals)
    loss = left.price() + entered.price() - lanes[from].price() - lanes[to].price()
    if loss > 0 and not rng.chance((-F64(loss) / temperature).exp()) { continue }

    (lanes[from], lanes[to]) = (left, entered)
    placements[other] = from
    placements[one] = to
    extra_moves = lanes.sum(lane => lane.extra_moves)
    if extra_moves < best.extra_moves and lanes.all(lane => lane.overflow == 0) {
      best = Found { placements, extra_moves }
    }
  }

  best
}
