// What the server saves, and the rules that it follows. Rows are held in memory, and each change is
// synced to a log on disk before the reply is sent.
import server/members
import server/private_rows { Private }
import server/saved_state
import server/store
import ../share/board
import ../share/plan { Plan }
import ../share/yard
import ./names { NameIndexes, UserName }
import ./roles { Role }
import ./rules
import ./solver { Hindsight }

// A form shows the message that follows each `where`.
pub type Title = Text
  where not it.is_blank() and it.char_count() <= 60, "Enter a title of up to 60 characters."

pub type Briefing = Text where it.char_count() <= 300, "Keep the briefing to 300 characters."

// A shift that's open or closed has been published.
pub type Status = draft | open | closed

pub data Shift {
  author_id: Text,
  title: Title,
  briefing: Briefing,
  status: Status = :draft,
  is_closed_by_admin: Bool = false,  // by one who isn't its author
} where status is :closed or not is_closed_by_admin

// The secret part of a shift. `best` is its hindsight run, which is found when it's published.
pub data Puzzle { plan: Plan, best: Hindsight? = none }

// A finished run keeps its score, so that a ranking doesn't have to replay it.
pub data Finish {
  extra_moves: Int,
  at: Moment,
  is_late: Bool = false,  // Its shift was closed at that time.
}

// `placements` has the lane that was chosen for each delivery so far.
pub data Run { placements: List<Int>, finish: Finish? = none }

// Returns none if the placements couldn't have been made.
pub fn scored_run(plan: Plan, placements: [Int], now: Moment, status: Status) -> Run? {
  played = try board.replay(plan, placements)
  if not played.is_finished() { return Run { placements } }
  extra_moves = yard.count_extra(played.moves)
  Run { placements, finish: Finish { extra_moves, at: now, is_late: status is :closed } }
}

// What would spoil a shift is Private, so that only access.stet can hand it out.
pub type State {
  // By user id. Players see these, and never each other's email addresses.
  pub names: store.Table<Text, UserName, store.InMemory, NameIndexes> = store.Table(),
  pub shifts: store.Table<Text, Shift> = store.Table(),               // by id
  pub puzzles: store.Table<Text, Private<Puzzle>> = store.Table(),    // by shift id
  pub runs: store.Table<(Text, Text), Private<Run>> = store.Table(),  // by shift and player
}

pub State is store.Tables

pub const database = saved_state.Database<State>.new()

// Users sign in with an email address that they've shown is theirs. Their session is in a cookie.
pub const store_options: saved_state.Options = saved_state.Options {
  members: members.Options {
    token_transport: :cookie,
    names: :confirmed_emails,
    // Any admin can demote or disable another, so that one who leaves can be removed.
    top_role: Role.admin.rank(),
  },
}

pub State is saved_state.Stored {
  keeps_members = true
  keeps_jobs = true
  staff_role = Role.supervisor.rank()  // The lowest rank for an export that takes `Staff`.

  // This runs after every change, whichever mutation, job or sign-up made it. If a rule is broken,
  // nothing is saved.
  fn rules(before: State, after: State, edit tx: saved_state.Tx) {
    // A new table won't compile until it's listed here, as a reminder to give it a rule.
    State { names, shifts: _, puzzles: _, runs: _ } = after

    only_own_name = names.all_changes(before.names, (member_id, _, _) => member_id == tx.user_id)
    tx.guard_rule(
      "only staff can set someone else's name",
      only_own_name or tx.role >= Role.supervisor.rank(),
    )

    kept_names = tx.keeps_rule(
      "nobody takes a name that another account has",
      rules.new_names_are_free(before, after, tx),
    )
    proved require kept_names

    kept_plain = tx.keeps_rule(
      "nobody takes a name that isn't plain",
      rules.new_names_are_plain(before, after),
    )
    proved require kept_plain

    kept_writers = tx.keeps_rule(
      "only a supervisor writes a shift, in their own name",
      rules.only_supervisors_write(before, after, tx),
    )
    proved require kept_writers

    kept_authors = tx.keeps_rule(
      "only its author changes a shift, though an admin can close it",
      rules.only_authors_change(before, after, tx),
    )
    proved require kept_authors

    kept_closings = tx.keeps_rule(
      "once an admin closes someone else's shift, only an admin reopens it",
      rules.admins_closings_stand(before, after, tx),
    )
    proved require kept_closings

    kept_published = tx.keeps_rule(
      "a published shift is never rewritten or deleted",
      rules.published_shifts_stand(before, after),
    )
    proved require kept_published

    kept_players = tx.keeps_rule(
      "only its player adds to a run, and only an open shift is begun",
      rules.only_players_play(before, after, tx),
    )
    proved require kept_players

    kept_final = tx.keeps_rule("placements are final", rules.placements_are_final(before, after))
    proved require kept_final

    kept_finishes = tx.keeps_rule(
      "a run finishes at the time of its last placement, and is then never changed",
      rules.finishes_are_final(before, after, tx),
    )
    proved require kept_finishes

    kept_lateness = tx.keeps_rule(
      "a run is late just if its shift was closed when it finished",
      rules.lateness_is_true(before, after),
    )
    proved require kept_lateness

    kept_rankings = tx.keeps_rule(
      "while a shift is closed, its ranking never changes",
      rules.closed_rankings_stand(before, after),
    )
    proved require kept_rankings
  }

  // This runs after every change too, and on all the saved rows when a new release starts. So a
  // release whose crane would strand a player, or change a score, doesn't start.
  fn invariants(before: State, after: State, edit checks: saved_state.Checks) {
    kept_playable = checks.keeps_rule(
      "only a playable shift is published",
      rules.published_shifts_are_playable(before, after),
    )
    proved require kept_playable

    kept_true_runs = checks.keeps_rule(
      "a run fits in the lanes, and its score is the crane's",
      rules.runs_are_true(before, after),
    )
    proved require kept_true_runs

    // The search isn't proved, so its answer is checked.
    checks.guard_rule(
      "a shift is published with a hindsight run that the crane could make",
      rules.hindsight_runs_are_true(before, after),
    )
  }
}
