// What opens up once a player has finished a shift: the whole sequence, and everyone's runs.
import calls
import fields
import server/backend { User }
import ../share/board { Board }
import ../share/plan { Plan }
import ../share/sequence { Pallet, Step }
import ../share/trace
import ./access
import ./names { name_of }
import ./ranking { rank_among, Score }
import ./shifts { Heading, heading_of }
import ./solver { Hindsight }
import ./state { State }

pub data Standing {
  player_id: Text,
  name: Text,
  is_me: Bool,
  rank: Int,
  moves: Int,
  extra_moves: Int,
  finished_at: Moment,
}

pub Standing is fields.Fields

spec fn Standing.score(self) -> Score {
  Score { player_id: @player_id, extra_moves: @extra_moves, finished_at: @finished_at }
}

// A rank is one more than the number of better runs. The best come first, and within a tie, the
// first to finish.
spec fn are_in_order(standings: [Standing]) -> Bool {
  (every mine in standings {
    mine.rank == 1 + standings.count(theirs => theirs.extra_moves < mine.extra_moves)
  })
    and every at in 1..standings.size {
      (above, below) = (standings[at - 1], standings[at])
      above.extra_moves < below.extra_moves
        or (above.extra_moves == below.extra_moves and above.finished_at <= below.finished_at)
    }
}

// Nobody is ranked below someone who took as many moves or more, or level with someone who took
// more.
spec fn are_fair(standings: [Standing]) -> Bool {
  every mine in standings {
    every theirs in standings { (mine.rank < theirs.rank) == (mine.moves < theirs.moves) }
  }
}

// A pallet, and how many of the ranked runs put it in another's way.
pub data Trap { key pallet: Pallet, caught: Int }

// Here and in a RivalRun, `best` is the hindsight run.
pub data Review {
  shift: Heading,
  steps: List<Step>,
  own: Board?,
  is_own_late: Bool,
  best: Board,
  is_best_optimal: Bool,
  standings: List<Standing>,
  traps: List<Trap>,
}

export query overview(user: User, db: State, id: Text) -> Review {
  // It's open to the author of a published shift, and to each player who has finished it.
  claim succeeds
    == (db.shifts.row(id) is some(saved)
      and saved.status != :draft
      and (saved.author_id == user.id or access.saved_run(db, id, user.id)?.finish is not none))

  // It ranks exactly the finished runs, less the late ones and the author's.
  claim if succeeds {
    ranking.are_scores_of(db, id, result.standings.map(it => it.score()))
  }

  claim if succeeds {
    are_in_order(result.standings) and are_fair(result.standings)
  }

  claim if succeeds {
    every it in result.standings {
      it.moves == result.steps.size + it.extra_moves and it.is_me == (it.player_id == user.id)
    }
  }

  claim if succeeds { result.steps == access.saved_plan(db, id)?.steps }

  // Whoever has finished gets their own run to trace.
  claim if succeeds {
    access.saved_board(db, id, user.id) is some(board)
      and if board.is_finished() { result.own == board } else { result.own is none }
  }

  claim if succeeds {
    result.is_own_late == (access.saved_run(db, id, user.id)?.finish?.is_late == true)
  }

  results = access.results(db, user, id)
  plan = results.puzzle.plan
  hindsight = hindsight_in(results)
  own = access.own_board(db, user, id)
  Review {
    shift: heading_of(db, user, id, access.shift(db, user, id)),
    steps: plan.steps,
    own: if own.is_finished() { own } else { none },
    is_own_late: access.own_run(db, user, id)?.finish?.is_late == true,
    best: board_of(plan, hindsight.placements),
    is_best_optimal: hindsight.is_optimal,
    standings: standings_of(db, user, results),
    traps: traps_in(results),
  }
}

pub data RivalRun { shift: Heading, standing: Standing, board: Board, best: Board }

export query run_by(user: User, db: State, id: Text, player_id: Text) -> RivalRun {
  // It only shows a ranked run, and that's the one that was asked for.
  claim if succeeds {
    result.standing.player_id == player_id and ranking.is_ranked(db, id, result.standing.score())
  }

  claim if succeeds { ranking.is_rank_of(db, id, player_id, result.standing.rank) }
  claim if succeeds { result.board == access.saved_board(db, id, player_id) }

  results = access.results(db, user, id)
  standing = standings_of(db, user, results).first_where(it => it.player_id == player_id)
    else fail calls.not_found("They have no finished run of this shift.")

  RivalRun {
    shift: heading_of(db, user, id, access.shift(db, user, id)),
    standing,
    board: board_of(results.puzzle.plan, results.placements[player_id]),
    best: board_of(results.puzzle.plan, hindsight_in(results).placements),
  }
}

fn hindsight_in(results: ranking.Results) -> Hindsight {
  results.puzzle.best else panic("publishing saves the hindsight run")
}

fn board_of(plan: Plan, placements: [Int]) -> Board {
  board.replay(plan, placements) else panic("a saved run can be replayed")
}

fn standings_of(db: State, user: User, results: ranking.Results) -> List<Standing> {
  claim is_permutation(result.map(it => it.score()), results.scores)
  claim are_in_order(result) and are_fair(result)
  claim every it in result {
    it.moves == results.puzzle.plan.steps.size + it.extra_moves
      and it.is_me == (it.player_id == user.id)
      and results.scores.has(it.score())
      and it.rank == rank_among(results.scores, it.extra_moves)
  }

  prove every mine in results.scores {
    every theirs in results.scores {
      (rank_among(results.scores, mine.extra_moves)
          < rank_among(results.scores, theirs.extra_moves))
        == (mine.extra_moves < theirs.extra_moves)
    }
  } by {
    ranking.ranks_are_fair(results.scores, mine, theirs)
  }

  ranking.best_first(results.scores)
    .map((Score { player_id, extra_moves, finished_at }) => Standing {
      player_id,
      name: name_of(db, player_id),
      is_me: player_id == user.id,
      rank: rank_among(results.scores, extra_moves),
      moves: results.puzzle.plan.steps.size + extra_moves,
      extra_moves,
      finished_at,
    })
}

const traps_shown = 5

fn traps_in(results: ranking.Results) -> List<Trap> {
  var counts = Map<Pallet, Int>()
  for _, placements in results.placements {
    for charge in trace.charges(board_of(results.puzzle.plan, placements)) {
      counts.get_or_insert(charge.pallet, 0) += 1
    }
  }

  var traps = counts.map((pallet, caught) => Trap { pallet, caught })
  traps.sort_by(trap => (-trap.caught, Int(trap.pallet)))
  traps.truncate(traps_shown)
  traps
}
