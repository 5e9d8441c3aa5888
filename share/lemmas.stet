// Steps in the proofs about the rulebook. Most go by induction on the sequence.
part of rulebook

pub proof fn stops_at_next_delivery(steps: [Step], at: Int) {
  require 0 <= at < steps.size and steps[at].kind is :delivery
  claim reach(steps, deliveries(steps[..at])) == at
}

pub proof fn stays_refused(depths: Depths, steps: [Step], placements: [Int], at: Int) {
  require 0 <= at <= steps.size and worked(depths, steps[..at], placements) is none
  claim worked(depths, steps, placements) is none
}

pub proof fn digging_ships_once(stood: [Pallet], lane: Int, step: Step) {
  require 0 <= lane <= Int.max_value() and stood.has(step.pallet)
  claim asked_for(digging(stood, lane, step))
    == [Move { motion: :ship, pallet: step.pallet, lane, step }]
  claim stores(digging(stood, lane, step)).is_empty()
  claim every move in digging(stood, lane, step) {
    move.motion != :store and stood.has(move.pallet)
  }
}

pub proof fn work_follows_steps(depths: Depths, steps: [Step], placements: [Int], floor: Floor) {
  require worked(depths, steps, placements) == floor
  claim asked_for(floor.moves).map(move => move.step) == steps
  claim every move in asked_for(floor.moves) {
    move.pallet == move.step.pallet and (move.motion is :store) == (move.step.kind is :delivery)
  }

  claim deliveries(steps) <= placements.size
    and stores(floor.moves).map(move => move.lane) == placements[..deliveries(steps)]

  step = steps.last() else return
  earlier = steps[..steps.size - 1]
  before = worked(depths, earlier, placements) else return
  work_follows_steps(depths, earlier, placements, before)
  if before.lanes.find_where(stood => stood.has(step.pallet)) is some(lane) {
    digging_ships_once(before.lanes[lane], lane, step)
  }
}

pub proof fn the_rest_are_extra(moves: [Move]) {
  claim asked_for(moves).size + moves.count(move => move.is_extra()) == moves.size
}

pub proof fn is_sound_so_far(depths: Depths, steps: [Step], at: Int) {
  require is_sound(depths, steps) and 0 <= at <= steps.size
  claim is_sound(depths, steps[..at])
}

pub proof fn floor_holds_the_stock(depths: Depths, steps: [Step], placements: [Int], floor: Floor) {
  require worked(depths, steps, placements) == floor
  claim floor.lanes.sum(stood => stood.size) == stock(steps)
  claim every pallet: Pallet {
    if is_in_stock(steps, pallet) {
      any stood in floor.lanes { stood.has(pallet) }
    }
  }

  step = steps.last() else return
  earlier = steps[..steps.size - 1]
  before = worked(depths, earlier, placements) else return
  floor_holds_the_stock(depths, earlier, placements, before)
}

pub proof fn later_placements_wait(depths: Depths, steps: [Step], placements: [Int], more: [Int]) {
  require deliveries(steps) <= placements.size
  claim worked(depths, steps, placements + more) == worked(depths, steps, placements)
}

// Nothing but a delivery can be refused.
pub proof fn collections_go_through(depths: Depths, steps: [Step], placements: [Int], at: Int) {
  require is_sound(depths, steps) and 0 <= at <= steps.size
  require deliveries(steps[..at]) == deliveries(steps)
  require worked(depths, steps[..at], placements) is not none
  claim worked(depths, steps, placements) is not none

  if at == steps.size { return }
  earlier = steps[..steps.size - 1]
  collections_go_through(depths, earlier, placements, at)
  before = worked(depths, earlier, placements) else return
  floor_holds_the_stock(depths, earlier, placements, before)
}

pub proof fn some_lane_has_room(depths: [Depth], lanes: [[Pallet]]) {
  require lanes.size == depths.size
    and lanes.sum(stood => stood.size) < depths.sum(depth => Int(depth))
  claim any lane in 0..lanes.size { lanes[lane].size < depths[lane] }
}

pub proof fn can_begin(plan: Plan) {
  require is_sound(plan.depths, plan.steps)
  claim can_be_made(plan, [])

  dock = reach(plan.steps, 0)
  is_sound_so_far(plan.depths, plan.steps, dock)
  collections_go_through(plan.depths, plan.steps[..dock], [], 0)
}

pub proof fn room_is_enough(plan: Plan, placements: [Int], floor: Floor, lane: Int) {
  require is_sound(plan.depths, plan.steps) and placements.size < deliveries(plan.steps)
  require worked(plan.depths, plan.steps[..reach(plan.steps, placements.size)], placements) == floor
  claim can_be_made(plan, placements + [lane])
    == (0 <= lane < plan.depths.size and floor.lanes[lane].size < plan.depths[lane])

  Plan { depths, steps } = plan
  (dock, next) = (reach(steps, placements.size), reach(steps, placements.size + 1))
  prove dock < next
  later_placements_wait(depths, steps[..dock], placements, [lane])
  is_sound_so_far(depths, steps, next)
  if worked(depths, steps[..dock + 1], placements + [lane]) is none {
    stays_refused(depths, steps[..next], placements + [lane], dock + 1)
  } else {
    collections_go_through(depths, steps[..next], placements + [lane], dock + 1)
  }
}

pub proof fn can_go_on(plan: Plan, placements: [Int]) {
  require is_sound(plan.depths, plan.steps) and placements.size < deliveries(plan.steps)
  require can_be_made(plan, placements)
  claim any lane in 0..plan.depths.size { can_be_made(plan, placements + [lane]) }

  Plan { depths, steps } = plan
  dock = reach(steps, placements.size)
  floor = worked(depths, steps[..dock], placements) else return
  is_sound_so_far(depths, steps, dock + 1)
  floor_holds_the_stock(depths, steps[..dock], placements, floor)
  some_lane_has_room(depths, floor.lanes)
  prove every lane in 0..depths.size {
    if floor.lanes[lane].size < depths[lane] { can_be_made(plan, placements + [lane]) }
  } by {
    room_is_enough(plan, placements, floor, lane)
  }
}

pub proof fn leaving_out(pallets: [Pallet], gone: Pallet) {
  claim pallets.count(pallet => pallet != gone) == pallets.size - pallets.count_of(gone)
}

// Whatever stands in a lane, or has been lifted, was stored once for each time that it came.
pub proof fn pallets_are_stored_once(
  depths: Depths,
  steps: [Step],
  placements: [Int],
  floor: Floor,
) {
  require is_sound(depths, steps) and worked(depths, steps, placements) == floor
  claim every pallet: Pallet {
    times_stored(floor.moves, pallet) == Int(is_delivered(steps, pallet))
  }

  claim every stood in floor.lanes {
    every pallet in stood { is_delivered(steps, pallet) }
  }

  claim every move in floor.moves { is_delivered(steps, move.pallet) }

  step = steps.last() else return
  earlier = steps[..steps.size - 1]
  before = worked(depths, earlier, placements) else return
  pallets_are_stored_once(depths, earlier, placements, before)
  prove every pallet: Pallet {
    is_delivered(steps, pallet)
      == (is_delivered(earlier, pallet) or step == Step { kind: :delivery, pallet })
  }

  if before.lanes.find_where(stood => stood.has(step.pallet)) is some(lane) {
    digging_ships_once(before.lanes[lane], lane, step)
  }
}

pub proof fn nth_store(moves: [Move], at: Int) {
  require 0 <= at < moves.size and moves[at].motion is :store
  claim stores(moves).get(stores(moves[..at]).size) == moves[at]
}

pub proof fn deliveries_are_no_surprise(steps: [Step], at: Int) {
  require 0 <= at <= steps.size
  claim deliveries(steps)
    == deliveries(steps[..at]) + deliveries(steps[at..].filter(step => step.kind != :surprise))
}
