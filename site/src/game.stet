// A run as it's being played: the floor, the score, and what's known of the sequence.
import widgets/shortcuts
import ../../share/board { Board }
import ../../share/plan { lane_name }
import ../../share/sequence { Pallet, Step }
import ../../share/yard { count_extra, Move }
import ./floor { Floor }
import ./logbook { entries_of, EntryLine }
import ./pallets { KindLabel, PalletTag }
import ./spots { spots_after }

// This is a little longer than the two legs of a move in floor.css.
pub const move_time = 650ms

pub data Choice { pallet: Pallet, lane: Int }

// `children` is shown once the run is over.
pub view Game(played: Board, on.place: Choice, children: view()) {
  // The board has all of a placement's moves at once, and the crane acts them out one at a time.
  var shown = played.moves.size
  var is_moving = false
  live move_count = played.moves.size
  live made: List<Move> = played.moves[..min(@shown, @move_count)]
  live coming = expected_after(played, @made.size)
  live due = @coming.filter(step => step.kind is :announced).map(step => step.pallet)

  // The next pallet waits for the crane to stop, so that a double click can't place two.
  live at_dock = if @is_moving or @shown < @move_count { none } else { played.at_dock() }

  var listener = shortcuts.Listener()
  live commands = List.filled_by(played.depths.size, lane => shortcuts.Command {
    id: Int(lane),
    label: "Lane {lane_name(lane)}",
    keys: lane_name(lane).lower_ascii(),
  })

  task work_crane {
    restart on @move_count

    while @shown < @move_count {
      @is_moving = true
      @shown += 1
      await sleep(move_time)
    }

    @is_moving = false
  }

  action place(lane: Int) {
    skip if running

    pallet = @at_dock else return
    if spots.is_full(spots_after(@made), played.depths, lane) { return }
    await on.place(Choice { pallet, lane })
  }

  <div
    class="with-sidebar game"
    tabindex="-1"
    autofocus
    on.keydown={
      if not event.repeat and @listener.press(event, @commands) is some(lane) { place(lane) }
    }
  >
    <div class="stack play">
      <div class="prompt row" role="status">
        if @at_dock is some(pallet) {
          <Question pallet={pallet} turn={@due.find(pallet)}/>
        } else if @is_moving or @shown < @move_count {
          if @made.last() is some(move) {
            <p class.danger={move.is_extra()}>{logbook.describe(move)}</p>
          }
        } else {
          children()
        }
      </div>
      <Glance made={@made} coming={@coming} due={@due}/>
      <Floor
        depths={played.depths}
        moves={@made}
        at_dock={@at_dock}
        due={@due}
        on.choose={place(value)}
      />
      <small class="muted">
        "Pick a lane, or press its letter. Placements are final. The numbers show the order of the announced collections, and any other pallet may be called for without warning."
      </small>
    </div>
    <aside class="stack">
      <Score made={@made} coming={@coming}/>
      <Schedule coming={@coming} due={@due}/>
      <History made={@made}/>
    </aside>
  </div>
}

// What the player has been told to expect, while the crane is still catching up with the board.
fn expected_after(played: Board, shown: Int) -> List<Step> {
  unfinished = played.moves[shown..].filter(move => not move.is_extra()).map(move => move.step)
  unfinished.filter(step => step.kind != :surprise) + played.upcoming
}

view Question(pallet: Pallet, turn: Int?) {
  <p>"Choose a lane for " <PalletTag pallet={pallet}/></p>
  <small class="muted end">
    if turn is some(at) {
      "Number {at + 1} of the announced collections"
    } else {
      "No collection announced"
    }
  </small>
}

// On a phone the sidebar is below the floor, so this repeats what's needed for the next choice.
view Glance(made: [Move], coming: [Step], due: [Pallet]) {
  <div class="glance">
    <dl><dt>"Extra moves"</dt><dd>"{count_extra(made)}"</dd></dl>
    <ol aria-label="Next up">
      for step in coming[..min(coming.size, 3)] key step {
        <li><Expected step={step} due={due}/></li>
      }
    </ol>
  </div>
}

view Score(made: [Move], coming: [Step]) {
  placed = made.count(move => move.motion is :store)

  <dl class="stats score">
    <div>
      <dt>"Placed"</dt><dd>"{placed}/{placed + coming.count(step => step.is_delivery())}"</dd>
    </div>
    <div><dt>"Crane moves"</dt><dd>"{made.size}"</dd></div>
    <div><dt>"Extra moves"</dt><dd>"{count_extra(made)}"</dd></div>
  </dl>
}

view Schedule(coming: [Step], due: [Pallet]) {
  if coming.is_empty() { return }
  <h2>"Coming up"</h2>
  <ol class="timeline coming" tabindex="0" aria-label="Coming up">
    for step in coming key step {
      <li><Expected step={step} due={due}/></li>
    }
  </ol>
}

view Expected(step: Step, due: [Pallet]) {
  <KindLabel kind={step.kind}/>
  " "
  <PalletTag pallet={step.pallet}/>
  if due.find(step.pallet) is some(at) {
    <span class="turn end" class.faint={step.is_delivery()}>" {at + 1}"</span>
  }
}

view History(made: [Move]) {
  if made.is_empty() { return }
  <h2>"So far"</h2>
  <ol class="timeline history" tabindex="0" aria-label="So far, latest first">
    for entry in entries_of(made).reversed() { <li><EntryLine entry={entry}/></li> }
  </ol>
}
