// The lanes, and the crane that works them. Other modules can look at a lane, but only `Yard.make`
// changes one.
import ./rulebook { digging, Floor, left_behind, lifts }
import ./sequence { Pallet, Step }

pub const max_depth = 6

pub type Depth = Int where 1 <= it <= max_depth, "A lane is 1 to 6 pallets deep."

// The pallets are listed from the back wall to the front.
pub type Lane { pub readonly depth: Depth, pub readonly pallets: List<Pallet> = [] }
  // No lane holds more than its depth.
  claim @pallets.size <= @depth

pub fn Lane.has_room(self) -> Bool { @pallets.size < @depth }

// A blocker is `set_aside` in the aisle, and `put_back` once the pallet behind it has gone.
pub type Motion = store | set_aside | ship | put_back

// One lift of the crane. `step` is the delivery or the collection that called for it.
pub data Move { motion: Motion, pallet: Pallet, lane: Int, step: Step }

pub fn Move.is_extra(self) -> Bool { @motion is :set_aside | :put_back }
pub fn Move.enters_lane(self) -> Bool { @motion is :store | :put_back }

pub fn count_extra(moves: [Move]) -> Int { moves.count(move => move.is_extra()) }

pub type Yard { pub readonly lanes: List<Lane>, pub readonly moves: List<Move> = [] }

pub fn Yard.new(depths: [Depth]) -> Yard { Yard { lanes: depths.map(depth => Lane { depth }) } }

pub spec fn Yard.floor(self) -> Floor {
  Floor { lanes: @lanes.map(lane => lane.pallets), moves: @moves }
}

// Nothing about the lanes is different, apart from the pallets in this one.
pub spec fn Yard.differs_only_in(self, before: Yard, lane: Int) -> Bool {
  @lanes.size == before.lanes.size and every other, it in @lanes {
    it.depth == before.lanes[other].depth
      and (other == lane or it.pallets == before.lanes[other].pallets)
  }
}

pub fn Yard.has_room_in(self, lane: Int) -> Bool {
  0 <= lane < @lanes.size and @lanes[lane].has_room()
}

pub fn Yard.store(edit self, step: Step, lane: Int) {
  proved require @has_room_in(lane)
  claim @lanes[lane].pallets == (old @lanes)[lane].pallets + [step.pallet]
  claim @differs_only_in(old self, lane)
  claim @moves == old @moves + [Move { motion: :store, pallet: step.pallet, lane, step }]

  @make(Move { motion: :store, pallet: step.pallet, lane, step })
}

pub spec fn Yard.has_dug_out(self, before: Yard, step: Step, lane: Int) -> Bool {
  require 0 <= lane < before.lanes.size

  stood = before.lanes[lane].pallets
  @differs_only_in(before, lane)
    and @lanes[lane].pallets == left_behind(stood, step.pallet)
    and @moves == before.moves + digging(stood, lane, step)
}

// Returns false, and moves nothing, if the pallet isn't in any lane.
pub fn Yard.collect(edit self, step: Step) -> Bool {
  claim result == (any it in old @lanes { it.pallets.has(step.pallet) })
  claim result or identical(self, old self)
  claim if (old @lanes).find_where(it => it.pallets.has(step.pallet)) is some(found) {
    @has_dug_out(old self, step, found)
  }

  lane = @lanes.find_where(it => it.pallets.has(step.pallet)) else return false
  slot = @lanes[lane].pallets.find(step.pallet) else return false
  @dig_out(step, lane, slot)
  true
}

fn Yard.dig_out(edit self, step: Step, lane: Int, slot: Int) {
  proved require 0 <= lane < @lanes.size and @lanes[lane].pallets.find(step.pallet) == slot
  claim @has_dug_out(old self, step, lane)

  // Only the pallet that was called for is gone, and the rest stand in their old order.
  spec stood = (old @lanes)[lane].pallets
  claim @lanes[lane].pallets == stood[..slot] + stood[slot + 1..]
  claim every other in 0..@lanes.size { other == lane or @lanes[other] == (old @lanes)[other] }

  // It takes one move, and two more for each pallet that stood in front of it.
  claim @moves.size == (old @moves).size + 1 + 2 * (stood.size - slot - 1)

  blockers: List<Pallet> = @lanes[lane].pallets[slot + 1..]
  for left, pallet in reverse blockers {
    invariant @differs_only_in(old self, lane) and @lanes[lane].pallets == stood[..slot + 1 + left]
    invariant @moves == old @moves + lifts(:set_aside, blockers[left..].reversed(), lane, step)

    @make(Move { motion: :set_aside, pallet, lane, step })
  }

  @make(Move { motion: :ship, pallet: step.pallet, lane, step })
  spec until_shipped = @moves
  for back, pallet in blockers {
    invariant @differs_only_in(old self, lane)
    invariant @lanes[lane].pallets == stood[..slot] + blockers[..back]
    invariant @moves == until_shipped + lifts(:put_back, blockers[..back], lane, step)

    @make(Move { motion: :put_back, pallet, lane, step })
  }
}

fn Yard.make(edit self, move: Move) {
  proved require 0 <= move.lane < @lanes.size
  proved require if move.enters_lane() { @lanes[move.lane].has_room() }

  // A pallet leaves a lane only when nothing stands in front of it.
  proved require if not move.enters_lane() { @lanes[move.lane].pallets.last() == move.pallet }

  // The lane changes just as the move says, and the move is counted.
  spec stood = (old @lanes)[move.lane].pallets
  claim if move.enters_lane() {
    @lanes[move.lane].pallets == stood + [move.pallet]
  } else {
    @lanes[move.lane].pallets + [move.pallet] == stood
  }

  claim @differs_only_in(old self, move.lane)
  claim @moves == old @moves + [move]

  edit lane = @lanes[move.lane]
  if move.enters_lane() { lane.pallets.push(move.pallet) } else { _ = lane.pallets.pop() }
  @moves.push(move)
}
