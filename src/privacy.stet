// Proves that what a player is told about a shift doesn't depend on its secrets. Each proof asks,
// changes a secret, and asks again. Nothing calls this code.
import calls { CallError }
import error
import server/backend { User }
import server/private_rows { Private }
import ../share/rulebook { look_alike }
import ./access { saved_plan, saved_run }
import ./drafts
import ./ranking { Ranking }
import ./reviews
import ./runs
import ./shifts
import ./state { Puzzle, Run, State }

// Every query about a shift, where `card` is its row in the list, and `overall` is what it adds to
// that table. Add a case for each new one.
pub type Query = card | overall | draft | spoiled_by | own_run | review | rival_run(player_id: Text)

type Reply =
  | card(shifts.Listed)
  | overall(Ranking?)
  | draft(drafts.Details)
  | spoiled_by(Text?)
  | own_run(runs.OwnRun)
  | review(reviews.Review)
  | rival_run(reviews.RivalRun)
  | refused(CallError)
  | failed(error.Error)

fn answer(db: State, user: User, id: Text, asked: Query) -> Reply {
  match asked {
    :card => :card(shifts.listed(db, user, id, access.shift(db, user, id)))
    :overall => :overall(ranking.ranking_of(db, user, id, access.shift(db, user, id)))
    :draft => :draft(drafts.get(user, db, id))
    :spoiled_by => :spoiled_by(drafts.spoiled_by(user, db, id))
    :own_run => :own_run(runs.mine(user, db, id))
    :review => :review(reviews.overview(user, db, id))
    :rival_run(player_id) => :rival_run(reviews.run_by(user, db, id, player_id))
  }
}

// A refusal could give a secret away too.
fn reply_to(db: State, user: User, id: Text, asked: Query) -> Reply {
  answer(db, user, id, asked) catch refusal {
    match refusal {
      CallError(why) => :refused(why)
      error.Error(why) => :failed(why)
    }
  }
}

// This goes for an admin too. It doesn't call `may_review`, or a slip there would change the rule.
spec fn is_outsider(db: State, user: User, id: Text) -> Bool {
  db.shifts.row(id)?.author_id != user.id and saved_run(db, id, user.id)?.finish is none
}

// `other` may have any other surprises still to come, and any hindsight run.
pub fn hides_surprises(
  edit db: State,
  user: User,
  id: Text,
  asked: Query,
  other: Private<Puzzle>,
) -> ProofOnly<Bool> fails nothing {
  claim result

  before = reply_to(db, user, id, asked)
  db.puzzles.put(id, other)
  after = reply_to(db, user, id, asked)

  spec placed = saved_run(db, id, user.id)?.placements.size else 0
  spec is_alike = saved_plan(old db, id) is some(plan)
    and saved_plan(db, id) is some(changed)
    and look_alike(plan, changed, placed)
  proof_only(if is_outsider(db, user, id) and is_alike { identical(before, after) })
}

// The rival may have had no run before, or any other, and may now have finished or not.
pub fn hides_rivals(
  edit db: State,
  user: User,
  id: Text,
  asked: Query,
  rival_id: Text,
  run: Private<Run>,
) -> ProofOnly<Bool> fails nothing {
  claim result

  before = reply_to(db, user, id, asked)
  db.runs.put((id, rival_id), run)
  after = reply_to(db, user, id, asked)
  proof_only(if is_outsider(db, user, id) and rival_id != user.id { identical(before, after) })
}

// Someone else's draft gets the same replies as a shift that doesn't exist.
pub fn hides_drafts(edit db: State, user: User, id: Text, asked: Query) -> ProofOnly<Bool>
    fails nothing {
  claim result

  draft = db.shifts.get(id) else return proof_only(true)
  before = reply_to(db, user, id, asked)
  db.shifts.remove(id)
  db.puzzles.remove(id)
  after = reply_to(db, user, id, asked)
  proof_only(if draft.status is :draft and draft.author_id != user.id { identical(before, after) })
}
