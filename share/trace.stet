// Traces a finished run's extra moves to the placements behind them. Blockers go back where they
// were, so a pallet is only ever in the way because of where its player put it.
import ./board { Board }
import ./sequence { Pallet, Step }
import ./yard { Move }

pub data Charge {
  key pallet: Pallet,
  placement: Int,  // counted from 1
  lane: Int,
  stored_at: Int,  // the position of the move that stored it
  blocked: List<Step>,
  extra_moves: Int,
  clear_lanes: List<Int>,  // where it would have fitted, and been in no earlier pallet's way
}

// The placements that cost something, in the order that they were made.
pub fn charges(played: Board) -> List<Charge> {
  var found = List<Charge>(), placement = 0
  for stored_at, store in played.moves {
    if store.motion != :store { continue }
    placement += 1
    extra = played.moves.filter(move => move.is_extra() and move.pallet == store.pallet)
    if extra.is_empty() { continue }
    found.push(Charge {
      pallet: store.pallet,
      placement,
      lane: store.lane,
      stored_at,
      blocked: extra.filter(move => move.motion is :set_aside).map(move => move.step),
      extra_moves: extra.size,
      clear_lanes: clear_lanes(played, stored_at),
    })
  }

  found
}

fn clear_lanes(played: Board, stored_at: Int) -> List<Int> {
  leaves_at = shipped_at(played.moves, played.moves[stored_at].pallet)
  lanes = List.filled_by(played.depths.size, lane => Int(lane))
  lanes.filter(lane => {
    departures = played.moves[..stored_at]
      .filter(move => move.motion is :store and move.lane == lane)
      .map(move => shipped_at(played.moves, move.pallet))
      .filter(at => at > stored_at)

    departures.size < played.depths[lane] and departures.all(at => at >= leaves_at)
  })
}

// A pallet that's never collected counts as leaving after the last move.
fn shipped_at(moves: [Move], pallet: Pallet) -> Int {
  moves.find_where(move => move.motion is :ship and move.pallet == pallet) else moves.size
}
