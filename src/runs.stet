// A player's own run of a shift.
import calls
import server/backend { Tx, User }
import server/private_rows { Private }
import ../share/board { Board }
import ../share/rulebook
import ../share/sequence { Pallet }
import ./access
import ./shifts { Heading, heading_of }
import ./state { State }
import ./ranking

pub data OwnRun { shift: Heading, board: Board }

// The shift is open, or it was closed after the user began it.
pub spec fn may_play(db: State, user: User, id: Text) -> Bool {
  status = db.shifts.row(id)?.status
  status == :open or (status == :closed and access.saved_run(db, id, user.id) is not none)
}

export query mine(user: User, db: State, id: Text) -> OwnRun {
  claim if succeeds { result.board == access.saved_board(db, id, user.id) }
  claim if may_play(db, user, id) { succeeds }

  shift = access.shift(db, user, id)
  OwnRun { shift: heading_of(db, user, id, shift), board: access.own_board(db, user, id) }
}

// `pallet` is the one that the player saw at the dock. Without it, a screen that's out of date
// would place the next pallet in a lane that was meant for the last.
export mutation place(
  user: User,
  edit db: State,
  edit tx: Tx,
  id: Text,
  pallet: Pallet,
  lane: Int,
) {
  spec so_far = access.saved_run(old db, id, user.id)
  spec chosen = (so_far?.placements else []) + [lane]

  // It accepts every fair placement and no other, and saves the lane that was chosen.
  claim succeeds
    == (may_play(old db, user, id)
      and so_far?.finish is none
      and access.saved_board(old db, id, user.id)?.at_dock() == pallet
      and access.saved_plan(old db, id) is some(plan)
      and rulebook.can_be_made(plan, chosen))
  claim if succeeds { access.saved_run(db, id, user.id)?.placements == chosen }

  // A closed shift's ranking has the same runs as before.
  claim if (old db).shifts.row(id)?.status == :closed {
    every player_id: Text {
      ranking.ranked_run(db, id, player_id) == ranking.ranked_run(old db, id, player_id)
    }
  }

  access.check_may_play(db, user, id)
  waiting = access.own_board(db, user, id).at_dock()
    else fail calls.invalid("You've already finished this shift.")

  if waiting != pallet {
    fail calls.invalid(
      "Your screen was behind, so nothing was placed. The dock now has {waiting.label}."
    )
  }

  run = access.own_run_with(db, user, id, lane, tx.now)
    else fail calls.invalid("There's no room in that lane.")

  db.runs.put((id, user.id), Private(user.id, run))
}
