// Puts finished runs in order.

pub data Score { player_id: Text, extra_moves: Int, finished_at: Moment }

// The ranked runs of one shift.
pub data Ranking { shift_id: Text, scores: List<Score> }

// Runs that tie share a rank, and the ranks after them are skipped.
pub fn rank_among(scores: [Score], extra_moves: Int) -> Int {
  claim (result == 1) == (every score in scores { score.extra_moves >= extra_moves })

  1 + scores.count(score => score.extra_moves < extra_moves)
}

// A run outranks another exactly when it took fewer moves.
pub proof fn ranks_are_fair(scores: [Score], mine: Score, theirs: Score) {
  require scores.has(mine) and scores.has(theirs)
  claim (rank_among(scores, mine.extra_moves) < rank_among(scores, theirs.extra_moves))
    == (mine.extra_moves < theirs.extra_moves)
}

pub fn best_first(scores: [Score]) -> List<Score> {
  claim is_permutation(result, scores)
  claim every at in 1..result.size { result[at - 1].extra_moves <= result[at].extra_moves }

  scores.sorted_by(score => (score.extra_moves, score.finished_at))
}
