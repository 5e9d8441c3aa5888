// Adds up the shifts' rankings. A player's figures would give away their runs, so each reader's
// table has only the rankings that they may open.
import fields
import server/backend { User }
import ./access
import ./account
import ./ranking { rank_among, Ranking }
import ./state { name_key, State }

pub data Total {
  player_id: Text,
  name: Text,
  is_me: Bool,
  place: Int,
  played: Int,
  wins: Int,
  points: Int,
}

pub Total is fields.Fields

export query totals(user: User, db: State) -> List<Total> {
  totals_of(db, user, add_up(access.rankings(db, user)))
}

data Tally { played: Int = 0, wins: Int = 0, points: Int = 0 }

// By player.
fn add_up(rankings: [Ranking]) -> Map<Text, Tally> {
  var tallies = Map<Text, Tally>()
  for ranking in rankings {
    for score in ranking.scores {
      edit tally = tallies.get_or_insert(score.player_id, Tally {})
      tally.played += 1
      if rank_among(ranking.scores, score.extra_moves) == 1 { tally.wins += 1 }
      tally.points += 1 + ranking.scores.count(other => other.extra_moves > score.extra_moves)
    }
  }

  tallies
}

fn totals_of(db: State, user: User, tallies: Map<Text, Tally>) -> List<Total> {
  var rows = tallies.map((player_id, tally) => Total {
    player_id,
    name: account.name_of(db, player_id),
    is_me: player_id == user.id,
    place: 1 + tallies.count((_, other) => other.points > tally.points),
    played: tally.played,
    wins: tally.wins,
    points: tally.points,
  })

  // Accounts from the first release may share a name, and those shouldn't swap rows.
  rows.sort_by(row => (-row.points, name_key(row.name), row.player_id))
  rows
}
