// Plays a plan with someone's placements, and gives what they may know at that point.
import ./plan { capacity, Depths, Plan }
import ./rulebook { deliveries, Floor, reach, worked }
import ./sequence { Pallet, Step }
import ./yard { Move, Yard }

// `moves` is all that the crane has done, and `upcoming` is what the player has been told to
// expect.
pub data Board { depths: Depths, moves: List<Move>, upcoming: List<Step> }

// The pallet that's waiting for a lane. It's none once the run is over.
pub fn Board.at_dock(self) -> Pallet? { @upcoming.first()?.pallet }

pub fn Board.is_finished(self) -> Bool { @upcoming.is_empty() }

// The lane that was chosen for each delivery so far.
pub fn Board.placements(self) -> List<Int> {
  @moves.filter(move => move.motion is :store).map(move => move.lane)
}

// What has happened, and then what's announced, as if no further surprise would come. A delivery
// that would find the warehouse full is left out, with its collection. For a finished run, this is
// the whole plan.
pub fn Board.known_plan(self) -> Plan {
  claim result.depths == @depths
  claim if @is_finished() {
    result.steps == rulebook.asked_for(@moves).map(move => move.step)
  }

  var steps = @moves.filter(move => not move.is_extra()).map(move => move.step)
  var left_out = List<Pallet>()
  for step in @upcoming {
    stock = steps.sum(it => if it.is_delivery() { 1 } else { -1 })
    if step.is_delivery() and stock == capacity(@depths) { left_out.push(step.pallet) }
    if not left_out.has(step.pallet) { steps.push(step) }
  }

  Plan { depths: @depths, steps }
}

// `placements` has a lane for each delivery so far. The sequence runs until a delivery needs
// another. Returns none if the placements couldn't have been made.
pub fn replay(plan: Plan, placements: [Int]) -> Board? {
  claim never panics
  claim terminates

  // What's to come never includes an unannounced collection.
  claim if result is some(board) {
    every step in board.upcoming { step.kind != :surprise }
  }

  // The crane has done just what the rulebook says, up to the pallet at the dock.
  spec dock = reach(plan.steps, placements.size)
  spec by_the_book = worked(plan.depths, plan.steps[..dock], placements)
  claim (result is not none) == rulebook.can_be_made(plan, placements)
  claim if result is some(board) {
    board.depths == plan.depths
      and board.moves == by_the_book?.moves
      and board.upcoming == plan.steps[dock..].filter(step => step.kind != :surprise)
  }

  var warehouse = Yard(plan.depths), placed = 0, reached = 0
  for at, step in plan.steps {
    invariant reached == at
      and at <= dock
      and placed == deliveries(plan.steps[..at])
      and placed <= placements.size
    invariant warehouse.lanes.map(lane => lane.depth) == plan.depths
    invariant worked(plan.depths, plan.steps[..at], placements) == some(warehouse.floor())

    // If this step can't be taken, then nor can the ones after it.
    prove if at < dock and worked(plan.depths, plan.steps[..at + 1], placements) is none {
      by_the_book is none
    } by {
      rulebook.stays_refused(plan.depths, plan.steps[..dock], placements, at + 1)
    }

    if step.is_delivery() {
      proof rulebook.stops_at_next_delivery(plan.steps, at)
      lane = placements.get(placed) else break
      if not warehouse.has_room_in(lane) { return none }
      warehouse.store(step, lane)
      placed += 1
    } else if not warehouse.collect(step) {
      return none
    }

    reached += 1
  }

  if placed < placements.size { return none }
  upcoming = plan.steps[reached..].filter(step => step.kind != :surprise)
  Board { depths: plan.depths, moves: warehouse.moves, upcoming }
}
