// Traces a finished run's extra moves to the placements behind them. Blockers go back where they
// were, so a pallet is only ever in the way because of where its player put it.
import ./board { Board }
import ./rulebook { extra_moves_of, stores, times_stored }
import ./sequence { Pallet, Step }
import ./yard { Move }

pub data Charge {
  key pallet: Pallet,
  placement: Int,  // counted from 1
  lane: Int,
  stored_at: Int,  // the position of the move that stored it
  blocked: List<Step>,
  extra_moves: Int,
  clear_lanes: List<Int>,  // where it would have fitted, and been in no earlier pallet's way
}

// It names a move that stored its pallet, and has all of that pallet's extra moves.
pub spec fn Charge.is_true_of(self, moves: [Move]) -> Bool {
  store = moves.get(@stored_at) else return false
  store.motion is :store
    and store.pallet == @pallet
    and store.lane == @lane
    and @placement == stores(moves[..@stored_at]).size + 1
    and @extra_moves == extra_moves_of(moves, @pallet)
    and @blocked == moves
      .filter(move => move.motion is :set_aside and move.pallet == @pallet)
      .map(move => move.step)
}

// The placements that cost something, in the order that they were made.
pub fn charges(played: Board) -> List<Charge> {
  claim every charge in result { charge.is_true_of(played.moves) and charge.extra_moves > 0 }
  claim every pallet: Pallet {
    if extra_moves_of(played.moves, pallet) > 0 {
      result.count(charge => charge.pallet == pallet) == times_stored(played.moves, pallet)
    }
  }

  var found = List<Charge>(), placement = 0
  for stored_at, store in played.moves {
    invariant placement == stores(played.moves[..stored_at]).size
    invariant every charge in found { charge.is_true_of(played.moves) and charge.extra_moves > 0 }
    invariant every pallet: Pallet {
      if extra_moves_of(played.moves, pallet) > 0 {
        found.count(charge => charge.pallet == pallet)
          == times_stored(played.moves[..stored_at], pallet)
      }
    }

    if store.motion != :store { continue }
    placement += 1
    extra = played.moves.filter(move => move.is_extra() and move.pallet == store.pallet)
    if extra.is_empty() { continue }
    proof set_asides_are_extra(played.moves, store.pallet)
    prove extra.size == extra_moves_of(played.moves, store.pallet)
    found.push(Charge {
      pallet: store.pallet,
      placement,
      lane: store.lane,
      stored_at,
      blocked: extra.filter(move => move.motion is :set_aside).map(move => move.step),
      extra_moves: extra.size,
      clear_lanes: clear_lanes(played, stored_at),
    })

    prove found[found.size - 1].is_true_of(played.moves)
  }

  found
}

proof fn set_asides_are_extra(moves: [Move], pallet: Pallet) {
  claim moves
      .filter(move => move.is_extra() and move.pallet == pallet)
      .filter(move => move.motion is :set_aside)
    == moves.filter(move => move.motion is :set_aside and move.pallet == pallet)
}

fn clear_lanes(played: Board, stored_at: Int) -> List<Int> {
  leaves_at = shipped_at(played.moves, played.moves[stored_at].pallet)
  lanes = List.filled_by(played.depths.size, lane => Int(lane))
  lanes.filter(lane => {
    departures = played.moves[..stored_at]
      .filter(move => move.motion is :store and move.lane == lane)
      .map(move => shipped_at(played.moves, move.pallet))
      .filter(at => at > stored_at)

    departures.size < played.depths[lane] and departures.all(at => at >= leaves_at)
  })
}

// A pallet that's never collected counts as leaving after the last move.
fn shipped_at(moves: [Move], pallet: Pallet) -> Int {
  moves.find_where(move => move.motion is :ship and move.pallet == pallet) else moves.size
}
