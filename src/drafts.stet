// How a supervisor writes a shift and publishes it.
import calls { Edit, Seen }
import server/backend { After, Tx, User }
import server/http
import server/private_rows { Private }
import ../share/plan { Plan }
import ../share/sequence { have_same_traffic }
import ./access
import ./roles { Role }
import ./solver { Hindsight }
import ./state { Briefing, Puzzle, Shift, State, Title }

pub data Details { title: Title, briefing: Briefing, plan: Plan }

fn write(edit db: State, user: User, id: Str, details: Details) {
  db.shifts.put(id, Shift { author_id: user.id, title: details.title, briefing: details.briefing })
  db.puzzles.put(id, Private(user.id, Puzzle { plan: details.plan }))
}

fn read(db: State, user: User, id: Str) -> Details {
  Shift { title, briefing, .. } = access.own_draft(db, user, id)
  Details { title, briefing, plan: access.whole_plan(db, user, id) }
}

export query get(user: User, db: State, id: Text) -> Details { read(db, user, id) }

// How well a plan can be played by someone who knows every collection.
pub data HindsightScore { extra_moves: Int, is_optimal: Bool }

// The name is part of the address that the page calls, so it stays for pages that are already open.
export query par(request: http.Request, user: User, plan: Plan) -> HindsightScore? {
  Hindsight { extra_moves, is_optimal, .. } = try hindsight_of(request, user, plan)
  HindsightScore { extra_moves, is_optimal }
}

// This is none for a plan that can't be played.
fn hindsight_of(request: http.Request, user: User, plan: Plan) -> Hindsight? {
  access.check_may_write(user)
  if not plan.is_playable() { return none }
  solver.hindsight(request, plan)
}

export mutation create(user: User, edit db: State, edit tx: Tx, details: Details) -> Text {
  add(edit db, edit tx, user, details)
}

// A published shift can't be changed, so this is the way to a mended one, or to a rematch.
export mutation duplicate(user: User, edit db: State, edit tx: Tx, id: Text) -> Text {
  Shift { title, briefing, .. } = access.shift(db, user, id)
  details = Details { title, briefing, plan: access.whole_plan(db, user, id) }
  add(edit db, edit tx, user, details)
}

fn add(edit db: State, edit tx: Tx, user: User, details: Details) -> Text {
  access.check_may_write(user)
  id = tx.new_id()
  if db.shifts.has(id) { panic("a new id is never in use") }
  write(edit db, user, id, details)
  id
}

export mutation save(user: User, edit db: State, id: Text, change: Edit<Details>) -> Details {
  details = change.over(read(db, user, id))
  write(edit db, user, id, details)
  details
}

// `other_id` is a shift that the user has published, whose players know this draft's surprises.
spec fn spoils(db: State, user: User, id: Text, other_id: Text) -> Bool {
  other = db.shifts.row(other_id) else return false
  steps = access.saved_plan(db, id)?.steps else return false
  known = access.saved_plan(db, other_id)?.steps else return false
  other.author_id == user.id
    and other.status != :draft
    and (any step in steps { step.kind is :surprise })
    and have_same_traffic(known, steps)
}

// The title of a shift that has already given this draft's surprises away, if there is one.
export query spoiled_by(user: User, db: State, id: Text) -> Text? {
  claim succeeds
    == (db.shifts.row(id) is some(draft)
      and draft.status is :draft
      and draft.author_id == user.id
      and user.role >= Role.supervisor.rank())

  // It's the newest such shift, so nobody else's has any say in the answer.
  claim if succeeds {
    match result {
      some(title) => any named: Text {
        spoils(db, user, id, named)
          and db.shifts.row(named)?.title == title
          and every other_id: Text {
            if spoils(db, user, id, other_id) { other_id <= named }
          }
      }
      none => every other_id: Text { not spoils(db, user, id, other_id) }
    }
  }

  steps = read(db, user, id).plan.steps
  if not steps.any(step => step.kind is :surprise) { return none }
  matches = access.own_published(db, user).filter(it => have_same_traffic(it.plan.steps, steps))
  newest = try matches.max_by(it => it.id)
  newest.title
}

// The search comes first, and Publication's `save` is the transaction.
export mutation publish(
  request: http.Request,
  user: User,
  id: Text,
  seen: Seen<Details>,
) -> After<Publication, ()> {
  After(Publication { id, seen, hindsight: hindsight_of(request, user, seen.value.plan) })
}

data Publication { id: Text, seen: Seen<Details>, hindsight: Hindsight? }

Publication is backend.Change {
  // There's no way back from this, so it only publishes the draft that its author was looking at.
  fn save(self, user: User, edit db: State, edit _tx: Tx) {
    claim if succeeds {
      db.shifts.row(@id)?.status == :open and access.saved_plan(db, @id) == @seen.value.plan
    }

    details = read(db, user, @id)
    @seen.check_unchanged(details)
    if not details.plan.is_playable() {
      fail calls.invalid("This can't be published yet. {details.plan.mistakes()[0].message}")
    }

    db.shifts.put(@id, Shift { ..access.own_draft(db, user, @id), status: :open })
    db.puzzles.put(@id, Private(user.id, Puzzle { plan: details.plan, best: @hindsight }))
  }
}

export mutation delete(user: User, edit db: State, id: Text, seen: Seen<Details>) {
  seen.check_unchanged(read(db, user, id))
  db.shifts.remove(id)
  db.puzzles.remove(id)
}
