// Adds up the shifts' rankings. A player's figures would give away their runs, so each reader's
// table has only the rankings that they may open.
import fields
import server/backend { User }
import ./names { name_key, name_of }
import ./ranking { are_rankings_for, rank_among, Ranking, rankings_for, Score }
import ./state { State }

pub data Total {
  player_id: Text,
  name: Text,
  is_me: Bool,
  place: Int,
  played: Int,
  wins: Int,
  points: Int,
}

pub Total is fields.Fields

// What one ranking adds to a player's figures.
spec fn played_by(player_id: Text, ranking: Ranking) -> Int {
  ranking.scores.count(score => score.player_id == player_id)
}

spec fn wins_of(player_id: Text, ranking: Ranking) -> Int {
  ranking.scores.count(score => score.player_id == player_id and is_first(score, ranking))
}

spec fn is_first(score: Score, ranking: Ranking) -> Bool {
  every other in ranking.scores { other.extra_moves >= score.extra_moves }
}

spec fn points_of(player_id: Text, ranking: Ranking) -> Int {
  ranking.scores.sum(score => if score.player_id == player_id { earned(score, ranking) } else { 0 })
}

spec fn earned(score: Score, ranking: Ranking) -> Int {
  1 + ranking.scores.count(other => other.extra_moves > score.extra_moves)
}

// Each player in the rankings has one row, with their figures, and nobody else has any.
spec fn agree(rows: [Total], rankings: [Ranking]) -> Bool {
  rows.all_distinct(row => row.player_id)
    and (every row in rows {
      row.played == rankings.sum(it => played_by(row.player_id, it))
        and row.wins == rankings.sum(it => wins_of(row.player_id, it))
        and row.points == rankings.sum(it => points_of(row.player_id, it))
    })
    and every player_id: Text {
      (any row in rows { row.player_id == player_id })
        == (rankings.sum(it => played_by(player_id, it)) > 0)
    }
}

// A place is one more than the number of players with more points, and the most points come first.
spec fn are_in_order(rows: [Total]) -> Bool {
  (every mine in rows {
    mine.place == 1 + rows.count(theirs => theirs.points > mine.points)
  }) and every at in 1..rows.size { rows[at - 1].points >= rows[at].points }
}

// Nobody is placed below someone with the same points or fewer, or level with someone with fewer.
spec fn are_fair(rows: [Total]) -> Bool {
  every mine in rows {
    every theirs in rows { (mine.place < theirs.place) == (mine.points > theirs.points) }
  }
}

proof fn fewer_are_ahead(rows: [Total], mine: Total, theirs: Total) {
  require rows.has(mine) and rows.has(theirs)
  claim (rows.count(it => it.points > mine.points) < rows.count(it => it.points > theirs.points))
    == (mine.points > theirs.points)
}

export query totals(user: User, db: State) -> List<Total> {
  claim succeeds

  // It adds up just the rankings that the user may open, and counts each run in them once.
  claim if succeeds {
    any rankings: List<Ranking> {
      are_rankings_for(db, user, rankings) and agree(result, rankings)
    }
  }

  claim if succeeds { are_in_order(result) and are_fair(result) }
  claim if succeeds {
    every row in result { row.is_me == (row.player_id == user.id) }
  }

  // Nobody has more wins than runs, or fewer points.
  claim if succeeds {
    every row in result { 0 <= row.wins <= row.played <= row.points }
  }

  found = rankings_for(db, user)
  rows = totals_of(db, user, add_up(found))
  prove agree(rows, found)
  prove every mine in rows {
    every theirs in rows { (mine.place < theirs.place) == (mine.points > theirs.points) }
  } by {
    fewer_are_ahead(rows, mine, theirs)
  }

  rows
}

data Tally { played: Int = 0, wins: Int = 0, points: Int = 0 }

spec fn tally_of(tallies: Map<Text, Tally>, player_id: Text) -> Tally {
  tallies.get(player_id) else Tally {}
}

spec fn are_tallies_of(tallies: Map<Text, Tally>, rankings: [Ranking]) -> Bool {
  every player_id: Text {
    tally = tally_of(tallies, player_id)
    tally.played == rankings.sum(it => played_by(player_id, it))
      and tally.wins == rankings.sum(it => wins_of(player_id, it))
      and tally.points == rankings.sum(it => points_of(player_id, it))
  }
}

spec fn are_sound(tallies: Map<Text, Tally>) -> Bool {
  every _, tally in tallies {
    tally.played > 0 and 0 <= tally.wins <= tally.played <= tally.points
  }
}

// By player.
fn add_up(rankings: [Ranking]) -> Map<Text, Tally> {
  claim are_tallies_of(result, rankings) and are_sound(result)

  var tallies = Map<Text, Tally>()
  for done, ranking in rankings {
    invariant are_tallies_of(tallies, rankings[..done]) and are_sound(tallies)

    spec before = tallies
    for at, score in ranking.scores {
      invariant are_sound(tallies)
      invariant every player_id: Text {
        (was, now) = (tally_of(before, player_id), tally_of(tallies, player_id))
        runs = ranking.scores[..at]
        now.played == was.played + runs.count(it => it.player_id == player_id)
          and now.wins
            == was.wins + runs.count(it => it.player_id == player_id and is_first(it, ranking))
          and now.points
            == was.points
              + runs.sum(it => if it.player_id == player_id { earned(it, ranking) } else { 0 })
      }

      edit tally = tallies.get_or_insert(score.player_id, Tally {})
      tally.played += 1
      if rank_among(ranking.scores, score.extra_moves) == 1 { tally.wins += 1 }
      tally.points += 1 + ranking.scores.count(other => other.extra_moves > score.extra_moves)
    }
  }

  tallies
}

fn totals_of(db: State, user: User, tallies: Map<Text, Tally>) -> List<Total> {
  claim are_in_order(result) and result.all_distinct(row => row.player_id)
  claim every row in result {
    tallies.get(row.player_id) == Tally { played: row.played, wins: row.wins, points: row.points }
      and row.is_me == (row.player_id == user.id)
  }

  claim every player_id, _ in tallies {
    any row in result { row.player_id == player_id }
  }

  var rows = tallies.map((player_id, tally) => Total {
    player_id,
    name: name_of(db, player_id),
    is_me: player_id == user.id,
    place: 1 + tallies.count((_, other) => other.points > tally.points),
    played: tally.played,
    wins: tally.wins,
    points: tally.points,
  })

  prove every mine in rows {
    mine.place == 1 + rows.count(theirs => theirs.points > mine.points)
  }

  // Accounts from the first release may share a name, and those shouldn't swap rows.
  rows.sort_by(row => (-row.points, name_key(row.name), row.player_id))
  rows
}
