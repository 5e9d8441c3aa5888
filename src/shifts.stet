// The list of shifts, and closing one.
import server/backend { User }
import ../share/plan { Depths }
import ../share/sequence { arrivals }
import ./access
import ./names { name_of }
import ./ranking
import ./roles { Role }
import ./runs
import ./state { Shift, State, Status }

// What anyone who can see a shift may know about it.
pub data Heading {
  id: Text,
  title: Text,
  briefing: Text,
  author: Text,
  status: Status,
  is_mine: Bool,
}

pub fn heading_of(db: State, user: User, id: Str, shift: Shift) -> Heading {
  Shift { title, briefing, status, .. } = shift
  Heading {
    id,
    title,
    briefing,
    author: name_of(db, shift.author_id),
    status,
    is_mine: access.is_author(user, shift),
  }
}

pub data Listed {
  heading: Heading,
  depths: Depths,
  pallets: Int,
  may_close: Bool,
  may_reopen: Bool,
  may_copy: Bool,
  is_closed_by_admin: Bool,  // Only its author is told.

  // These are about the user's own run.
  placed: Int,
  extra_moves: Int?,
  rank: Int? = none,

  ranked_runs: Int? = none,  // none until the user may see the review
}

// It has a rank just when the user's run is ranked, and that's their rank among all the ranked
// runs.
pub spec fn Listed.has_true_rank(self, db: State, user: User) -> Bool {
  match @rank {
    some(rank) => ranking.is_rank_of(db, @heading.id, user.id, rank)
    none => ranking.ranked_run(db, @heading.id, user.id) is none or @heading.status is :draft
  }
}

pub spec fn Listed.has_true_run(self, db: State, user: User) -> Bool {
  run = access.saved_run(db, @heading.id, user.id)
  @placed == (run?.placements.size else 0) and @extra_moves == run?.finish?.extra_moves
}

pub spec fn Listed.has_true_count(self, db: State) -> Bool {
  count = @ranked_runs else return @rank is none
  any scores: List<ranking.Score> {
    ranking.are_scores_of(db, @heading.id, scores) and scores.size == count
  }
}

export query list(user: User, db: State) -> List<Listed> {
  claim if succeeds {
    every row in result { row.has_true_rank(db, user) and row.has_true_count(db) }
  }

  claim if succeeds {
    every row in result { row.has_true_run(db, user) }
  }

  // It has every shift that the user may play, and nobody else's draft.
  claim if succeeds {
    every id: Text {
      if runs.may_play(db, user, id) {
        any row in result { row.heading.id == id }
      }
    }
  }

  claim if succeeds {
    every row in result {
      db.shifts.row(row.heading.id) is some(saved)
        and (saved.status != :draft or saved.author_id == user.id)
    }
  }

  access.shifts(db, user).map(((id, shift)) => listed(db, user, id, shift))
}

pub fn listed(db: State, user: User, id: Str, shift: Shift) -> Listed {
  claim if succeeds {
    result.heading.id == id and result.has_true_rank(db, user) and result.has_true_count(db)
  }

  claim if succeeds { result.has_true_run(db, user) }

  run = access.own_run(db, user, id)
  placed = run?.placements.size else 0
  (depths, waiting) = lanes_and_waiting(db, user, id, shift)
  var row = Listed {
    heading: heading_of(db, user, id, shift),
    depths,
    pallets: placed + waiting,
    may_close: access.may_close(user, shift),
    may_reopen: access.may_reopen(user, shift),
    may_copy: access.may_copy(user, shift),
    is_closed_by_admin: shift.is_closed_by_admin and access.is_author(user, shift),
    placed,
    extra_moves: run?.finish?.extra_moves,
  }

  if access.may_review(db, user, id, shift) {
    scores = access.results(db, user, id).scores
    mine = scores.first_where(score => score.player_id == user.id)
    row.rank = mine.map(score => ranking.rank_among(scores, score.extra_moves))
    row.ranked_runs = scores.size
  }

  row
}

// A shift's lanes, and how many pallets the user has yet to place.
fn lanes_and_waiting(db: State, user: User, id: Str, shift: Shift) -> (Depths, Int) {
  if shift.status is :draft {
    draft = access.whole_plan(db, user, id)
    return (draft.depths, arrivals(draft.steps).size)
  }

  board = access.own_board(db, user, id)
  (board.depths, arrivals(board.upcoming).size)
}

export mutation set_open(user: User, edit db: State, id: Text, is_open: Bool) {
  // An admin can close or reopen any published shift. So can its author, except that they can't
  // reopen what an admin closed.
  claim succeeds
    == ((old db).shifts.row(id) is some(was)
      and was.status != :draft
      and (user.role >= Role.admin.rank()
        or (was.author_id == user.id and not (is_open and was.is_closed_by_admin))))
  claim if succeeds {
    db.shifts.row(id)?.status == if is_open { Status.open } else { :closed }
  }

  if is_open {
    saved = access.shift_to_reopen(db, user, id)
    db.shifts.put(id, Shift { ..saved, status: :open, is_closed_by_admin: false })
  } else {
    saved = access.shift_to_close(db, user, id)
    is_closed_by_admin = saved.is_closed_by_admin or not access.is_author(user, saved)
    db.shifts.put(id, Shift { ..saved, status: :closed, is_closed_by_admin })
  }
}
