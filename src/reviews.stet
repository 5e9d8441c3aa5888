// What opens up once a player has finished a shift: the whole sequence, and everyone's runs.
import calls
import fields
import server/backend { User }
import ../share/board { Board }
import ../share/plan { Plan }
import ../share/sequence { Pallet, Step }
import ../share/trace
import ./access
import ./account
import ./ranking { Score }
import ./shifts { Heading, heading_of }
import ./state { State }

pub data Standing {
  player_id: Text,
  name: Text,
  is_me: Bool,
  rank: Int,
  moves: Int,
  extra_moves: Int,
  finished_at: Moment,
}

pub Standing is fields.Fields

// A pallet, and how many of the ranked runs put it in another's way.
pub data Trap { key pallet: Pallet, caught: Int }

pub data Review {
  shift: Heading,
  steps: List<Step>,
  own: Board?,
  best: Board,
  is_best_optimal: Bool,
  standings: List<Standing>,
  traps: List<Trap>,
}

export query overview(user: User, db: State, id: Text) -> Review {
  results = access.results(db, user, id)
  plan = results.puzzle.plan
  best = results.puzzle.best else panic("publishing saves the best run")
  own = access.own_board(db, user, id)
  Review {
    shift: heading_of(db, user, id, access.shift(db, user, id)),
    steps: plan.steps,
    own: if own.is_finished() { own } else { none },
    best: board_of(plan, best.placements),
    is_best_optimal: best.is_optimal,
    standings: standings_of(db, user, results),
    traps: traps_in(results),
  }
}

pub data RivalRun { shift: Heading, standing: Standing, board: Board }

export query run_by(user: User, db: State, id: Text, player_id: Text) -> RivalRun {
  results = access.results(db, user, id)
  standing = standings_of(db, user, results).first_where(it => it.player_id == player_id)
    else fail calls.not_found("They have no finished run of this shift.")

  RivalRun {
    shift: heading_of(db, user, id, access.shift(db, user, id)),
    standing,
    board: board_of(results.puzzle.plan, results.placements[player_id]),
  }
}

fn board_of(plan: Plan, placements: [Int]) -> Board {
  board.replay(plan, placements) else panic("a saved run can be replayed")
}

fn standings_of(db: State, user: User, results: access.Results) -> List<Standing> {
  ranking.best_first(results.scores)
    .map((Score { player_id, extra_moves, finished_at }) => Standing {
      player_id,
      name: account.name_of(db, player_id),
      is_me: player_id == user.id,
      rank: ranking.rank_among(results.scores, extra_moves),
      moves: results.puzzle.plan.steps.size + extra_moves,
      extra_moves,
      finished_at,
    })
}

const traps_shown = 5

fn traps_in(results: access.Results) -> List<Trap> {
  var counts = Map<Pallet, Int>()
  for _, placements in results.placements {
    for charge in trace.charges(board_of(results.puzzle.plan, placements)) {
      counts.get_or_insert(charge.pallet, 0) += 1
    }
  }

  var traps = counts.map((pallet, caught) => Trap { pallet, caught })
  traps.sort_by(trap => (-trap.caught, Int(trap.pallet)))
  traps.truncate(traps_shown)
  traps
}
