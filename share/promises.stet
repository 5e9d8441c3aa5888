// What a player can rely on, in their own terms. `replay` is proved to follow the rulebook, and
// these would catch a mistake that's in both. Nothing calls them.
import ./board { Board, replay }
import ./plan { Plan }
import ./rulebook { asked_for, can_be_made, deliveries, reach, stores, worked }
import ./trace { Charge }
import ./turning { TurningPoint }
import ./yard { count_extra, Move }

pub proof fn a_run_follows_its_sequence(plan: Plan, placements: [Int], board: Board) {
  require replay(plan, placements) == board

  // Each pallet is stored in the lane that was chosen for it.
  claim stores(board.moves).map(move => move.lane) == placements

  // No step is skipped, repeated or taken out of turn, and each moves its own pallet the right way.
  claim asked_for(board.moves).map(move => move.step).is_prefix_of(plan.steps)
  claim every move in asked_for(board.moves) {
    move.pallet == move.step.pallet and (move.motion is :store) == (move.step.kind is :delivery)
  }

  // The crane stops at a delivery, which is the pallet at the dock, or else at the very end.
  claim match plan.steps.get(asked_for(board.moves).size) {
    some(next) =>
      next.kind is :delivery and board.at_dock() == next.pallet and not board.is_finished()
    none => board.at_dock() is none and board.is_finished()
  }

  // A run ends with its last placement, and its score is all the moves beyond one for each step.
  claim board.is_finished() == (placements.size == deliveries(plan.steps))
  claim if board.is_finished() {
    count_extra(board.moves) == board.moves.size - plan.steps.size
  }

  so_far = plan.steps[..reach(plan.steps, placements.size)]
  floor = worked(plan.depths, so_far, placements) else return
  rulebook.work_follows_steps(plan.depths, so_far, placements, floor)
  rulebook.the_rest_are_extra(board.moves)
}

// A run ends with its last placement, as above. So one that can always go on can be finished.
pub proof fn nobody_gets_stuck(plan: Plan, placements: [Int]) {
  require plan.is_playable()
  claim replay(plan, []) is not none

  // If no lane will take another pallet, that's because the run is over.
  claim if replay(plan, placements) is some(board)
      and every lane in 0..plan.depths.size { replay(plan, placements + [lane]) returns none } {
    board.is_finished()
  }

  rulebook.can_begin(plan)
  board = replay(plan, placements) else return
  a_run_follows_its_sequence(plan, placements, board)
  if not board.is_finished() { rulebook.can_go_on(plan, placements) }
}

pub proof fn surprises_stay_hidden(plan: Plan, other: Plan, placements: [Int], lane: Int) {
  require rulebook.look_alike(plan, other, placements.size)

  // A board is the same whatever the surprises to come are, and however many.
  claim replay(plan, placements) == replay(other, placements)

  // Nor can a player probe for them with a placement that's refused.
  claim if plan.is_playable() and other.is_playable() and can_be_made(plan, placements) {
    can_be_made(plan, placements + [lane]) == can_be_made(other, placements + [lane])
  }

  dock = reach(plan.steps, placements.size)
  rulebook.deliveries_are_no_surprise(plan.steps, dock)
  rulebook.deliveries_are_no_surprise(other.steps, dock)
  if not (plan.is_playable() and other.is_playable()) or placements.size >= deliveries(plan.steps) {
    return
  }

  floor = worked(plan.depths, plan.steps[..dock], placements) else return
  rulebook.room_is_enough(plan, placements, floor, lane)
  rulebook.room_is_enough(other, placements, floor, lane)
}

// `analyze` claims that each of its points is judged fairly. An estimate may depend on whether any
// surprise was still to come, but not on which, when or how many.
pub proof fn a_verdict_ignores_surprises_to_come(
  plan: Plan,
  placements: [Int],
  point: TurningPoint,
  is_optimal: Bool,
  other_plan: Plan,
  other_placements: [Int],
  other: TurningPoint,
  is_other_optimal: Bool,
) {
  require point.is_judged_fairly(plan, placements, is_optimal)
  require other.is_judged_fairly(other_plan, other_placements, is_other_optimal)
  require placements[..point.placement] == other_placements[..other.placement]
  require rulebook.look_alike(plan, other_plan, point.placement - 1)
  require is_optimal or rulebook.has_surprise_to_come(plan, point.placement - 1)
  require is_other_optimal or rulebook.has_surprise_to_come(other_plan, other.placement - 1)
  claim point.verdict == other.verdict

  // Both players saw the same board.
  surprises_stay_hidden(plan, other_plan, placements[..point.placement - 1], 0)
}

// So turning points and retries, which start from a finished board, are about the real shift.
pub proof fn a_finished_board_tells_its_run(plan: Plan, placements: [Int], board: Board) {
  require replay(plan, placements) == board
  claim board.placements() == placements
  claim if board.is_finished() and board.known_plan() returns known { known == plan }

  a_run_follows_its_sequence(plan, placements, board)
}

pub proof fn each_extra_move_is_charged_once(
  plan: Plan,
  placements: [Int],
  board: Board,
  charges: [Charge],
) {
  require plan.is_playable() and replay(plan, placements) == board
  require trace.charges(board) == charges

  // An extra move is charged to the pallet that it lifts, and the charges add up to the score.
  claim every move in board.moves {
    if move.is_extra() { charges.count(charge => charge.pallet == move.pallet) == 1 }
  }

  claim charges.sum(charge => charge.extra_moves) == count_extra(board.moves)

  // Each charge names a placement that the player really made.
  claim every charge in charges { placements.get(charge.placement - 1) == charge.lane }

  dock = reach(plan.steps, placements.size)
  floor = worked(plan.depths, plan.steps[..dock], placements) else return
  rulebook.is_sound_so_far(plan.depths, plan.steps, dock)
  rulebook.pallets_are_stored_once(plan.depths, plan.steps[..dock], placements, floor)
  prove every move in board.moves {
    if move.is_extra() { charges.count(charge => charge.pallet == move.pallet) == 1 }
  }

  charges_add_up(charges, board.moves)
  a_run_follows_its_sequence(plan, placements, board)
  prove every charge in charges { placements.get(charge.placement - 1) == charge.lane } by {
    rulebook.nth_store(board.moves, charge.stored_at)
  }
}

// Adding up by charge is the same as adding up by move.
proof fn charges_add_up(charges: [Charge], moves: [Move]) {
  require every charge in charges {
    charge.extra_moves == rulebook.extra_moves_of(moves, charge.pallet)
  }

  claim charges.sum(charge => charge.extra_moves) == moves.sum(move => {
    if move.is_extra() { charges.count(charge => charge.pallet == move.pallet) } else { 0 }
  })

  if charges.size > 0 { charges_add_up(charges[..charges.size - 1], moves) }
}
