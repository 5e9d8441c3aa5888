// Which runs of a shift count, and how they're put in order. access.stet says who may see them.
import server/backend { User }
import ./access { saved_puzzle, saved_run }
import ./state { Finish, Puzzle, Run, Shift, State }

// ## Which runs count

// What a player's run puts in the shift's ranking, if anything.
pub fn ranked_finish(shift: Shift, player_id: Str, run: Run?) -> Finish? {
  finish = try run?.finish
  if finish.is_late or player_id == shift.author_id { none } else { finish }
}

pub data Score { player_id: Text, extra_moves: Int, finished_at: Moment }

// A shift's secrets, and its ranked runs. `placements` is by player.
pub data Results {
  puzzle: Puzzle,
  scores: List<Score> = [],
  placements: Map<Text, List<Int>> = Map(),
}

pub fn Results.add_if_ranked(edit self, shift: Shift, player_id: Str, run: Run) {
  finish = ranked_finish(shift, player_id, run) else return
  @scores.push(Score { player_id, extra_moves: finish.extra_moves, finished_at: finish.at })
  @placements[player_id] = run.placements
}

// A run is ranked if it's finished, and is neither late nor the author's. This doesn't call
// `ranked_finish`, or a slip there would change the rule.
pub spec fn ranked_run(db: State, id: Text, player_id: Text) -> Run? {
  run = try saved_run(db, id, player_id)
  finish = try run.finish
  if finish.is_late or db.shifts.row(id)?.author_id == player_id { none } else { run }
}

pub spec fn is_ranked(db: State, id: Text, score: Score) -> Bool {
  finish = ranked_run(db, id, score.player_id)?.finish else return false
  finish.extra_moves == score.extra_moves and finish.at == score.finished_at
}

// Each ranked run of the shift is here once, with its saved score, and nothing else is.
pub spec fn are_scores_of(db: State, id: Text, scores: [Score]) -> Bool {
  scores.all_distinct(score => score.player_id)
    and (every score in scores { is_ranked(db, id, score) })
    and every player_id: Text {
      if ranked_run(db, id, player_id) is not none {
        any score in scores { score.player_id == player_id }
      }
    }
}

pub spec fn Results.are_those_of(self, db: State, id: Text) -> Bool {
  @puzzle == saved_puzzle(db, id) and are_scores_of(db, id, @scores) and every player_id: Text {
    @placements.get(player_id) == ranked_run(db, id, player_id)?.placements
  }
}

// The same, leaving out the players whose rows are still `unread`.
pub spec fn Results.are_those_so_far(self, db: State, id: Text, unread: fn(Text) -> Bool) -> Bool {
  @puzzle == saved_puzzle(db, id)
    and @scores.all_distinct(score => score.player_id)
    and (every score in @scores { is_ranked(db, id, score) and not unread(score.player_id) })
    and every player_id: Text {
      if ranked_run(db, id, player_id) is some(run) and not unread(player_id) {
        @placements.get(player_id) == run.placements
          and any score in @scores { score.player_id == player_id }
      } else {
        not @placements.has(player_id)
      }
    }
}

// ## Their order

// Runs that tie share a rank, and the ranks after them are skipped.
pub fn rank_among(scores: [Score], extra_moves: Int) -> Int {
  claim (result == 1) == (every score in scores { score.extra_moves >= extra_moves })

  1 + scores.count(score => score.extra_moves < extra_moves)
}

// A run outranks another exactly when it took fewer moves.
pub proof fn ranks_are_fair(scores: [Score], mine: Score, theirs: Score) {
  require scores.has(mine) and scores.has(theirs)
  claim (rank_among(scores, mine.extra_moves) < rank_among(scores, theirs.extra_moves))
    == (mine.extra_moves < theirs.extra_moves)
}

pub fn best_first(scores: [Score]) -> List<Score> {
  claim is_permutation(result, scores)
  claim every at in 1..result.size { result[at - 1].extra_moves <= result[at].extra_moves }

  scores.sorted_by(score => (score.extra_moves, score.finished_at))
}

pub spec fn is_rank_of(db: State, id: Text, player_id: Text, rank: Int) -> Bool {
  finish = ranked_run(db, id, player_id)?.finish else return false
  any scores: List<Score> {
    are_scores_of(db, id, scores)
      and rank == 1 + scores.count(score => score.extra_moves < finish.extra_moves)
  }
}

// ## The rankings that someone may open

// The ranked runs of one shift.
pub data Ranking { shift_id: Text, scores: List<Score> }

// This doesn't call `access.may_review`, or a slip there would change the rule.
spec fn has_earned_ranking(db: State, user: User, id: Text) -> Bool {
  db.shifts.row(id) is some(saved)
    and saved.status != :draft
    and (saved.author_id == user.id or saved_run(db, id, user.id)?.finish is not none)
}

// Each published shift that the user wrote or has finished is here once, and no other is.
pub spec fn are_rankings_for(db: State, user: User, found: [Ranking]) -> Bool {
  found.all_distinct(it => it.shift_id)
    and (every it in found {
      has_earned_ranking(db, user, it.shift_id) and are_scores_of(db, it.shift_id, it.scores)
    })
    and every id: Text {
      if has_earned_ranking(db, user, id) {
        any it in found { it.shift_id == id }
      }
    }
}

// The ranking of each shift whose review the user may see.
pub fn rankings_for(db: State, user: User) -> List<Ranking> {
  claim succeeds
  claim if succeeds { are_rankings_for(db, user, result) }

  var found = List<Ranking>()
  for row in db.shifts.all() {
    invariant found.all_distinct(it => it.shift_id)
    invariant every it in found {
      has_earned_ranking(db, user, it.shift_id)
        and are_scores_of(db, it.shift_id, it.scores)
        and not _rest.rows_left().has(it.shift_id)
    }

    invariant every other: Text {
      if has_earned_ranking(db, user, other) and not _rest.rows_left().has(other) {
        any it in found { it.shift_id == other }
      }
    }

    if ranking_of(db, user, row.key(), row.value()) is some(earned) { found.push(earned) }
  }

  found
}

pub fn ranking_of(db: State, user: User, id: Str, saved: Shift) -> Ranking? {
  if not access.may_review(db, user, id, saved) { return none }
  Ranking { shift_id: id, scores: access.results(db, user, id).scores }
}
