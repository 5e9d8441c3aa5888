// The game, written slowly and plainly for the claims to refer to. None of this is ever run. Keep
// it apart from the code that it checks, so that one slip can't change both.
part lemmas

import ./plan { Depths, Plan }
import ./sequence { Pallet, Step }
import ./yard { Depth, Motion, Move }

pub spec fn lifts(motion: Motion, pallets: [Pallet], lane: Int, step: Step) -> [Move] {
  require 0 <= lane <= Int.max_value()

  pallets.map(pallet => Move { motion, pallet, lane, step })
}

// The moves that fetch a pallet from among those that stood in a lane. The ones in front of it are
// set aside, nearest the aisle first, and go back in their old order.
pub spec fn digging(stood: [Pallet], lane: Int, step: Step) -> [Move] {
  require 0 <= lane <= Int.max_value()

  slot = stood.find(step.pallet) else return []
  blockers = stood[slot + 1..]
  lifts(:set_aside, blockers.reversed(), lane, step)
    + [Move { motion: :ship, pallet: step.pallet, lane, step }]
    + lifts(:put_back, blockers, lane, step)
}

pub spec fn left_behind(stood: [Pallet], pallet: Pallet) -> [Pallet] {
  slot = stood.find(pallet) else return stood
  stood[..slot] + stood[slot + 1..]
}

// What stands in each lane, from the back wall to the front, and the moves that put it there.
pub spec data Floor { lanes: [[Pallet]], moves: [Move] }

pub spec fn deliveries(steps: [Step]) -> Int { steps.count(step => step.kind is :delivery) }

// The pallet goes to the front of the chosen lane. This is none if that has no room.
pub spec fn Floor.delivered(self, depths: Depths, step: Step, lane: Int) -> Floor? {
  (stood, depth) = (try @lanes.get(lane), try depths.get(lane))
  if stood.size >= depth { return none }
  Floor {
    lanes: @lanes.with_item_at(lane, stood + [step.pallet]),
    moves: @moves + [Move { motion: :store, pallet: step.pallet, lane, step }],
  }
}

// This is none if the pallet isn't there.
pub spec fn Floor.collected(self, step: Step) -> Floor? {
  require @lanes.size <= Int.max_value()

  lane = try @lanes.find_where(stood => stood.has(step.pallet))
  Floor {
    lanes: @lanes.with_item_at(lane, left_behind(@lanes[lane], step.pallet)),
    moves: @moves + digging(@lanes[lane], lane, step),
  }
}

// The floor after all of these steps, where the nth delivery goes to the nth placement. This is
// none if a step can't be taken.
pub spec fn worked(depths: Depths, steps: [Step], placements: [Int]) -> Floor? {
  claim if result is some(floor) { floor.lanes.size == depths.size }

  step = steps.last() else return Floor { lanes: depths.map(_ => []), moves: [] }
  earlier = steps[..steps.size - 1]
  floor = try worked(depths, earlier, placements)
  if step.kind != :delivery { return floor.collected(step) }
  floor.delivered(depths, step, try placements.get(deliveries(earlier)))
}

// How many steps have happened once this many pallets are placed: all those before the next
// delivery.
pub spec fn reach(steps: [Step], placed: Int) -> Int {
  require placed >= 0
  claim 0 <= result <= steps.size
  claim deliveries(steps[..result]) == min(placed, deliveries(steps))
  claim result == steps.size or steps[result].kind is :delivery
  claim (result == steps.size) == (deliveries(steps) <= placed)

  if deliveries(steps) <= placed { steps.size } else { reach(steps[..steps.size - 1], placed) }
}

pub spec fn is_delivered(steps: [Step], pallet: Pallet) -> Bool {
  any step in steps { step.pallet == pallet and step.kind is :delivery }
}

pub spec fn is_collected(steps: [Step], pallet: Pallet) -> Bool {
  any step in steps { step.pallet == pallet and step.kind != :delivery }
}

pub spec fn is_in_stock(steps: [Step], pallet: Pallet) -> Bool {
  is_delivered(steps, pallet) and not is_collected(steps, pallet)
}

pub spec fn stock(steps: [Step]) -> Int { deliveries(steps) - (steps.size - deliveries(steps)) }

// A pallet comes once, when the warehouse has room, and is only collected while it's there.
pub spec fn is_sound(depths: Depths, steps: [Step]) -> Bool {
  step = steps.last() else return true
  earlier = steps[..steps.size - 1]
  if not is_sound(depths, earlier) { return false }
  if step.kind != :delivery { return is_in_stock(earlier, step.pallet) }
  not is_delivered(earlier, step.pallet) and stock(earlier) < depths.sum(depth => Int(depth))
}

// The moves that the sequence itself asks for, as opposed to the extra ones.
pub spec fn asked_for(moves: [Move]) -> [Move] {
  moves.filter(move => move.motion is :store | :ship)
}

pub spec fn stores(moves: [Move]) -> [Move] { moves.filter(move => move.motion is :store) }

pub spec fn can_be_made(plan: Plan, placements: [Int]) -> Bool {
  placements.size <= deliveries(plan.steps)
    and worked(plan.depths, plan.steps[..reach(plan.steps, placements.size)], placements)
      is not none
}

pub spec fn times_stored(moves: [Move], pallet: Pallet) -> Int {
  moves.count(move => move.motion is :store and move.pallet == pallet)
}

pub spec fn extra_moves_of(moves: [Move], pallet: Pallet) -> Int {
  moves.count(move => move.is_extra() and move.pallet == pallet)
}

pub spec fn has_surprise_to_come(plan: Plan, placed: Int) -> Bool {
  require placed >= 0

  any step in plan.steps[reach(plan.steps, placed)..] { step.kind is :surprise }
}

// For someone who has placed this many pallets, they differ only in the surprises still to come.
pub spec fn look_alike(plan: Plan, other: Plan, placed: Int) -> Bool {
  require placed >= 0

  dock = reach(plan.steps, placed)
  plan.depths == other.depths
    and dock == reach(other.steps, placed)
    and plan.steps[..dock] == other.steps[..dock]
    and plan.steps[dock..].filter(step => step.kind != :surprise)
      == other.steps[dock..].filter(step => step.kind != :surprise)
}
