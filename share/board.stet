// Plays a plan with someone's placements, and gives what they may know at that point.
import ./plan { Depths, Plan }
import ./sequence { Pallet, Step }
import ./yard { Move, Yard }

// `moves` is all that the crane has done, and `upcoming` is what the player has been told to
// expect.
pub data Board { depths: Depths, moves: List<Move>, upcoming: List<Step> }

// The pallet that's waiting for a lane. It's none once the run is over.
pub fn Board.at_dock(self) -> Pallet? { @upcoming.first()?.pallet }

pub fn Board.is_finished(self) -> Bool { @upcoming.is_empty() }

// `placements` has a lane for each delivery so far. The sequence runs until a delivery needs
// another. Returns none if the placements couldn't have been made.
pub fn replay(plan: Plan, placements: [Int]) -> Board? {
  // What's to come never includes an unannounced collection.
  claim if result is some(board) {
    every step in board.upcoming { step.kind != :surprise }
  }

  var warehouse = Yard(plan.depths), placed = 0, reached = 0
  for step in plan.steps {
    if step.is_delivery() {
      lane = placements.get(placed) else break
      if not warehouse.has_room_in(lane) { return none }
      warehouse.store(step, lane)
      placed += 1
    } else if not warehouse.collect(step) {
      return none
    }

    reached += 1
  }

  if placed < placements.size { return none }
  upcoming = plan.steps[reached..].filter(step => step.kind != :surprise)
  Board { depths: plan.depths, moves: warehouse.moves, upcoming }
}
