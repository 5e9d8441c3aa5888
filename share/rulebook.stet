// The game, written slowly and plainly for the claims to refer to. None of this is ever run. Keep
// it apart from the code that it checks, so that one slip can't change both.
import ./sequence { Pallet, Step }
import ./yard { Motion, Move }

pub spec fn lifts(motion: Motion, pallets: [Pallet], lane: Int, step: Step) -> [Move] {
  require 0 <= lane <= Int.max_value()

  pallets.map(pallet => Move { motion, pallet, lane, step })
}

// The moves that fetch a pallet from among those that stood in a lane. The ones in front of it are
// set aside, nearest the aisle first, and go back in their old order.
pub spec fn digging(stood: [Pallet], lane: Int, step: Step) -> [Move] {
  require 0 <= lane <= Int.max_value()

  slot = stood.find(step.pallet) else return []
  blockers = stood[slot + 1..]
  lifts(:set_aside, blockers.reversed(), lane, step)
    + [Move { motion: :ship, pallet: step.pallet, lane, step }]
    + lifts(:put_back, blockers, lane, step)
}

pub spec fn left_behind(stood: [Pallet], pallet: Pallet) -> [Pallet] {
  slot = stood.find(pallet) else return stood
  stood[..slot] + stood[slot + 1..]
}
