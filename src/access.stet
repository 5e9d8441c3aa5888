// Who may see and do what. Queries and mutations get their rows from these functions, and don't
// test the user themselves.
import calls
import server/backend { User }
import server/private_rows { Private }
import ../share/board { Board }
import ../share/plan { Plan }
import ./ranking { Ranking, Score }
import ./roles { Role }
import ./state { Puzzle, Run, Shift, State }

// main.stet lists the functions that may call this.
fn opened<T: Copy>(stored: Private<T>?) -> T? {
  row = try stored
  row.read(private_rows.read_as(row.owner))
}

fn puzzle_of(db: State, id: Str) -> Puzzle {
  opened(db.puzzles.get(id)) else panic("every shift has a puzzle")
}

// Claims read the private rows with these, which can't be run.
pub spec fn saved_plan(db: State, id: Text) -> Plan? { opened(db.puzzles.row(id))?.plan }

pub spec fn saved_run(db: State, id: Text, player_id: Text) -> Run? {
  opened(db.runs.row((id, player_id)))
}

pub spec fn saved_board(db: State, id: Text, player_id: Text) -> Board? {
  board.replay(try saved_plan(db, id), saved_run(db, id, player_id)?.placements else [])
}

// ## Shifts

pub fn is_author(user: User, saved: Shift) -> Bool { saved.author_id == user.id }

fn is_admin(user: User) -> Bool { user.role >= Role.admin.rank() }

pub fn may_close(user: User, saved: Shift) -> Bool {
  saved.status != :draft and (is_author(user, saved) or is_admin(user))
}

pub fn may_reopen(user: User, saved: Shift) -> Bool {
  may_close(user, saved) and (is_admin(user) or not saved.is_closed_by_admin)
}

fn may_see(db: State, user: User, id: Str, saved: Shift) -> Bool {
  match saved.status {
    :draft => is_author(user, saved) and may_write(user)
    :open => true
    :closed => may_close(user, saved) or db.runs.has((id, user.id))
  }
}

// Every shift that the user may know of, with its id, newest first.
pub fn shifts(db: State, user: User) -> List<(Text, Shift)> {
  db.shifts.all().reversed().to_list().filter(((id, saved)) => may_see(db, user, id, saved))
}

pub fn shift(db: State, user: User, id: Str) -> Shift {
  claim if succeeds and result.status is :draft { result.author_id == user.id }

  found = db.shifts.get(id)
  if found is some(saved) and may_see(db, user, id, saved) { return saved }
  if found?.status == :closed { fail calls.not_found("This shift has been closed.") }
  fail calls.not_found("There's no such shift.")
}

fn published_shift(db: State, user: User, id: Str) -> Shift {
  saved = shift(db, user, id)
  if saved.status is :draft {
    fail calls.forbidden("This shift hasn't been published yet.")
  }

  saved
}

// ## Writing

fn may_write(user: User) -> Bool { user.role >= Role.supervisor.rank() }

pub fn check_may_write(user: User) {
  if not may_write(user) { fail calls.forbidden("Only a supervisor can write shifts.") }
}

pub fn may_copy(user: User, saved: Shift) -> Bool { is_author(user, saved) and may_write(user) }

pub fn shift_to_close(db: State, user: User, id: Str) -> Shift {
  saved = published_shift(db, user, id)
  if not may_close(user, saved) {
    fail calls.forbidden("Only its author or an admin can close or reopen a shift.")
  }

  saved
}

pub fn shift_to_reopen(db: State, user: User, id: Str) -> Shift {
  saved = shift_to_close(db, user, id)
  if not may_reopen(user, saved) {
    fail calls.forbidden("An admin closed this shift, so only an admin can reopen it.")
  }

  saved
}

pub fn own_draft(db: State, user: User, id: Str) -> Shift {
  check_may_write(user)
  saved = shift(db, user, id)
  if saved.status != :draft {
    fail calls.forbidden("This shift has been published, so it can't be changed.")
  }

  saved
}

// ## Playing

pub fn check_may_play(db: State, user: User, id: Str) {
  if shift(db, user, id).status != :open and not db.runs.has((id, user.id)) {
    fail calls.forbidden("This shift isn't open, so it can't be begun.")
  }
}

pub fn own_run(db: State, user: User, id: Str) -> Run? { opened(db.runs.get((id, user.id))) }

fn own_placements(db: State, user: User, id: Str) -> List<Int> {
  own_run(db, user, id)?.placements else []
}

// This is all that a player gets of the sequence until they finish.
pub fn own_board(db: State, user: User, id: Str) -> Board {
  _ = published_shift(db, user, id)
  board.replay(puzzle_of(db, id).plan, own_placements(db, user, id))
    else panic("a saved run can be replayed")
}

// What the user's run would be after one more placement, or none if that can't be made.
pub fn own_run_with(db: State, user: User, id: Str, lane: Int, now: Moment) -> Run? {
  if own_run(db, user, id)?.finish is not none { return none }
  placements = own_placements(db, user, id) + [lane]
  state.scored_run(puzzle_of(db, id).plan, placements, now, shift(db, user, id).status)
}

// ## Secrets

// The sequence with its surprises.
pub fn whole_plan(db: State, user: User, id: Str) -> Plan {
  claim if succeeds { db.shifts.row(id)?.author_id == user.id }

  if shift(db, user, id).author_id != user.id { fail calls.forbidden("That isn't your shift.") }
  puzzle_of(db, id).plan
}

pub data Published { id: Text, title: Text, plan: Plan }

// The shifts that the user has published, open or closed.
pub fn own_published(db: State, user: User) -> List<Published> {
  claim succeeds
  claim if succeeds {
    every row in result {
      db.shifts.row(row.id) is some(saved)
        and saved.author_id == user.id
        and saved.status != :draft
        and saved.title == row.title
        and saved_plan(db, row.id) == row.plan
    }
  }

  claim if succeeds {
    every id: Text {
      if db.shifts.row(id) is some(saved)
          and saved.author_id == user.id
          and saved.status != :draft {
        any row in result { row.id == id }
      }
    }
  }

  own = db.shifts.all().to_list().filter(((_, it)) => is_author(user, it) and it.status != :draft)
  own.map(((id, saved)) => Published { id, title: saved.title, plan: whole_plan(db, user, id) })
}

// A shift's secrets, and its ranked runs. `placements` is by player.
pub data Results {
  puzzle: Puzzle,
  scores: List<Score> = [],
  placements: Map<Text, List<Int>> = Map(),
}

// A run is ranked if it's finished, and is neither late nor the author's.
pub spec fn ranked_run(db: State, id: Text, player_id: Text) -> Run? {
  run = try saved_run(db, id, player_id)
  finish = try run.finish
  if finish.is_late or db.shifts.row(id)?.author_id == player_id { none } else { run }
}

pub spec fn is_ranked(db: State, id: Text, score: Score) -> Bool {
  finish = ranked_run(db, id, score.player_id)?.finish else return false
  finish.extra_moves == score.extra_moves and finish.at == score.finished_at
}

// Each ranked run of the shift is here once, with its saved score, and nothing else is.
pub spec fn are_scores_of(db: State, id: Text, scores: [Score]) -> Bool {
  scores.all_distinct(score => score.player_id)
    and (every score in scores { is_ranked(db, id, score) })
    and every player_id: Text {
      if ranked_run(db, id, player_id) is not none {
        any score in scores { score.player_id == player_id }
      }
    }
}

pub spec fn is_rank_of(db: State, id: Text, player_id: Text, rank: Int) -> Bool {
  finish = ranked_run(db, id, player_id)?.finish else return false
  any scores: List<Score> {
    are_scores_of(db, id, scores)
      and rank == 1 + scores.count(score => score.extra_moves < finish.extra_moves)
  }
}

pub spec fn Results.are_those_of(self, db: State, id: Text) -> Bool {
  @puzzle == opened(db.puzzles.row(id))
    and are_scores_of(db, id, @scores)
    and every player_id: Text {
      @placements.get(player_id) == ranked_run(db, id, player_id)?.placements
    }
}

pub fn may_review(db: State, user: User, id: Str, saved: Shift) -> Bool {
  saved.status != :draft and (is_author(user, saved) or own_run(db, user, id)?.finish is not none)
}

// This is the only way to anyone else's run.
pub fn results(db: State, user: User, id: Str) -> Results {
  claim if succeeds {
    db.shifts.row(id)?.author_id == user.id
      or opened(db.runs.get((id, user.id)))?.finish is not none
  }

  claim if succeeds { result.are_those_of(db, id) }

  saved = published_shift(db, user, id)
  if not may_review(db, user, id, saved) {
    fail calls.forbidden("Finish your own run to see the review.")
  }

  gathered(db, id, saved)
}

// This doesn't call `may_review`, or a slip there would change the rule.
spec fn has_earned_ranking(db: State, user: User, id: Text) -> Bool {
  db.shifts.row(id) is some(saved)
    and saved.status != :draft
    and (saved.author_id == user.id or saved_run(db, id, user.id)?.finish is not none)
}

// Each published shift that the user wrote or has finished is here once, and no other is.
pub spec fn are_rankings_for(db: State, user: User, found: [Ranking]) -> Bool {
  found.all_distinct(it => it.shift_id)
    and (every it in found {
      has_earned_ranking(db, user, it.shift_id) and are_scores_of(db, it.shift_id, it.scores)
    })
    and every id: Text {
      if has_earned_ranking(db, user, id) {
        any it in found { it.shift_id == id }
      }
    }
}

// The ranking of each shift whose review the user may see.
pub fn rankings(db: State, user: User) -> List<Ranking> {
  claim succeeds
  claim if succeeds { are_rankings_for(db, user, result) }

  var found = List<Ranking>()
  for row in db.shifts.all() {
    invariant found.all_distinct(it => it.shift_id)
    invariant every it in found {
      has_earned_ranking(db, user, it.shift_id)
        and are_scores_of(db, it.shift_id, it.scores)
        and not _rest.rows_left().has(it.shift_id)
    }

    invariant every other: Text {
      if has_earned_ranking(db, user, other) and not _rest.rows_left().has(other) {
        any it in found { it.shift_id == other }
      }
    }

    if ranking_of(db, user, row.key(), row.value()) is some(earned) { found.push(earned) }
  }

  found
}

pub fn ranking_of(db: State, user: User, id: Str, saved: Shift) -> Ranking? {
  if not may_review(db, user, id, saved) { return none }
  Ranking { shift_id: id, scores: results(db, user, id).scores }
}

fn gathered(db: State, id: Str, saved: Shift) -> Results {
  proved require db.shifts.row(id) == saved
  claim result.are_those_of(db, id)

  var found = Results { puzzle: puzzle_of(db, id) }
  for row in db.runs.all().under(id) {
    invariant found.puzzle == opened(db.puzzles.row(id))
    invariant found.scores.all_distinct(score => score.player_id)
    invariant every score in found.scores {
      is_ranked(db, id, score) and not _rest.rows_left().has((id, score.player_id))
    }

    invariant every other: Text {
      if ranked_run(db, id, other) is some(ranked) and not _rest.rows_left().has((id, other)) {
        found.placements.get(other) == ranked.placements
          and any score in found.scores { score.player_id == other }
      } else {
        not found.placements.has(other)
      }
    }

    (_, player_id) = row.key()
    run = opened(some(row.value())) else continue
    finish = saved.ranked_finish(player_id, run) else continue
    found.scores.push(Score { player_id, extra_moves: finish.extra_moves, finished_at: finish.at })
    found.placements[player_id] = run.placements
  }

  found
}
