// A player's own run of a shift.
import calls
import server/backend { Tx, User }
import server/private_rows { Private }
import ../share/board { Board }
import ../share/sequence { Pallet }
import ./access
import ./shifts { Heading, heading_of }
import ./state { State }

pub data OwnRun { shift: Heading, board: Board }

export query mine(user: User, db: State, id: Text) -> OwnRun {
  shift = access.shift(db, user, id)
  OwnRun { shift: heading_of(db, user, id, shift), board: access.own_board(db, user, id) }
}

// `pallet` is the one that the player saw at the dock. Without it, a screen that's out of date
// would place the next pallet in a lane that was meant for the last.
export mutation place(
  user: User,
  edit db: State,
  edit tx: Tx,
  id: Text,
  pallet: Pallet,
  lane: Int,
) {
  access.check_may_play(db, user, id)
  waiting = access.own_board(db, user, id).at_dock()
    else fail calls.invalid("You've already finished this shift.")

  if waiting != pallet {
    fail calls.invalid(
      "Your screen was behind, so nothing was placed. The dock now has {waiting.label}."
    )
  }

  run = access.own_run_with(db, user, id, lane, tx.now)
    else fail calls.invalid("There's no room in that lane.")

  db.runs.put((id, user.id), Private(user.id, run))
}
