// The tests behind `State.rules` and `State.invariants`. Each compares the State before a change
// with the one after it.
import server/private_rows { Private }
import server/saved_state { Tx }
import ../share/board
import ../share/yard
import ./names { is_plain, name_key }
import ./ranking { ranked_finish }
import ./roles { Role }
import ./state { Shift, State }

// The rules have to look inside everyone's rows. main.stet keeps any other caller from getting
// here.
fn opened<T: Copy>(stored: Private<T>?) -> T? {
  row = try stored
  row.read(private_rows.read_as(row.owner))
}

// An admin who's added from the settings is let off, or a player could keep them out by a name.
pub fn new_names_are_free(before: State, after: State, tx: Tx) -> Bool {
  after.names.all_changes(before.names, (id, old_name, new_name) => {
    key = name_key(new_name else return true)
    if old_name is some(kept) and name_key(kept) == key { return true }
    is_from_settings = old_name is none and id == tx.user_id and tx.role >= Role.admin.rank()
    is_from_settings or after.names.count_by(it => it.by_key, key) == 1
  })
}

pub fn new_names_are_plain(before: State, after: State) -> Bool {
  after.names.all_changes(before.names, (_, old_name, new_name) => {
    name = new_name else return true
    old_name == name or is_plain(name)
  })
}

// An author who has been made a player can still close and reopen a shift, which isn't writing.
pub fn only_supervisors_write(before: State, after: State, tx: Tx) -> Bool {
  is_supervisor = tx.role >= Role.supervisor.rank()
  in_own_name = after.shifts.all_new_values(
    before.shifts,
    shift => shift.author_id,
    id => id == tx.user_id and is_supervisor,
  )

  same_drafts = after.shifts.all_old_rows(before.shifts, shift => shift.status != :draft)
  same_puzzles = after.puzzles.all_changes(before.puzzles, (_, _, _) => false)
  in_own_name and (is_supervisor or (same_drafts and same_puzzles))
}

pub fn only_authors_change(before: State, after: State, tx: Tx) -> Bool {
  is_admin = tx.role >= Role.admin.rank()
  own_shifts = after.shifts.all_old_rows(before.shifts, shift => {
    shift.author_id == tx.user_id or (is_admin and shift.status != :draft)
  })

  own_puzzles = after.puzzles.all_changes(before.puzzles, (id, _, _) => {
    after.shifts.get(id)?.author_id == tx.user_id or before.shifts.get(id)?.author_id == tx.user_id
  })

  own_shifts and own_puzzles
}

// Such a closing is always recorded, and the record lasts until an admin reopens the shift.
pub fn admins_closings_stand(before: State, after: State, tx: Tx) -> Bool {
  is_admin = tx.role >= Role.admin.rank()
  after.shifts.all_changes(before.shifts, (_, old_shift, new_shift) => {
    is_recorded = new_shift?.is_closed_by_admin == true
    if old_shift?.is_closed_by_admin == true {
      return is_recorded or (is_admin and new_shift?.status == :open)
    }

    is_recorded
      == (is_admin and new_shift?.status == :closed and new_shift?.author_id != tx.user_id)
  })
}

pub fn published_shifts_stand(before: State, after: State) -> Bool {
  same_shifts = after.shifts.all_changes(before.shifts, (_, old_shift, new_shift) => {
    was = old_shift else return true
    if was.status is :draft { return true }
    now = new_shift else return false
    now.status != :draft
      and now == Shift { ..was, status: now.status, is_closed_by_admin: now.is_closed_by_admin }
  })

  same_puzzles = after.puzzles.all_changes(before.puzzles, (id, _, _) => {
    (before.shifts.get(id)?.status else :draft) == :draft
  })

  same_shifts and same_puzzles
}

pub fn published_shifts_are_playable(before: State, after: State) -> Bool {
  after.shifts.all_changes(before.shifts, (id, old_shift, new_shift) => {
    was_published = old_shift?.status is some(:open | :closed)
    is_published = new_shift?.status is some(:open | :closed)
    was_published or not is_published or opened(after.puzzles.get(id))?.plan.is_playable() == true
  })
}

// Without one that can be replayed, the shift's review would panic for good.
pub fn hindsight_runs_are_true(before: State, after: State) -> Bool {
  after.shifts.all_changes(before.shifts, (id, _, new_shift) => {
    if new_shift?.status is not some(:open | :closed) { return true }
    puzzle = opened(after.puzzles.get(id)) else return false
    hindsight = puzzle.best else return false
    played = board.replay(puzzle.plan, hindsight.placements) else return false
    played.is_finished() and hindsight.extra_moves == yard.count_extra(played.moves)
  })
}

pub fn only_players_play(before: State, after: State, tx: Tx) -> Bool {
  after.runs.all_changes(before.runs, ((shift_id, player_id), old_run, _) => {
    player_id == tx.user_id
      and (old_run is not none or before.shifts.get(shift_id)?.status == :open)
  })
}

pub fn placements_are_final(before: State, after: State) -> Bool {
  after.runs.all_changes(before.runs, (_, old_run, new_run) => {
    made = opened(old_run)?.placements else return true
    kept = opened(new_run)?.placements else return false
    kept.size >= made.size and kept[..made.size] == made
  })
}

pub fn runs_are_true(before: State, after: State) -> Bool {
  after.runs.all_changes(before.runs, ((shift_id, _), _, new_run) => {
    run = opened(new_run) else return true
    puzzle = opened(after.puzzles.get(shift_id)) else return false
    played = board.replay(puzzle.plan, run.placements) else return false
    match run.finish {
      some(finish) => played.is_finished() and finish.extra_moves == yard.count_extra(played.moves)
      none => not played.is_finished()
    }
  })
}

// The time orders the runs that tie, so it can't be chosen, or changed later.
pub fn finishes_are_final(before: State, after: State, tx: Tx) -> Bool {
  after.runs.all_changes(before.runs, (_, old_run, new_run) => {
    finish = opened(new_run)?.finish
    if opened(old_run)?.finish is some(earlier) { return finish == earlier }
    finish is none or finish?.at == tx.now
  })
}

pub fn lateness_is_true(before: State, after: State) -> Bool {
  after.runs.all_changes(before.runs, ((shift_id, _), old_run, new_run) => {
    finish = opened(new_run)?.finish else return true
    opened(old_run)?.finish is not none
      or finish.is_late == (before.shifts.get(shift_id)?.status == :closed)
  })
}

// This covers the change that closes or reopens a shift too.
pub fn closed_rankings_stand(before: State, after: State) -> Bool {
  after.runs.all_changes(before.runs, ((shift_id, player_id), old_run, new_run) => {
    shift = before.shifts.get(shift_id) else return true
    if shift.status != :closed and after.shifts.get(shift_id)?.status != :closed { return true }
    ranked_finish(shift, player_id, opened(old_run))
      == ranked_finish(shift, player_id, opened(new_run))
  })
}
