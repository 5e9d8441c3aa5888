// One finished run: a replay of it, its turning points, and the placements that its extra moves
// came from.
import icons { Icon }
import ../../share/board { Board }
import ../../share/plan { lane_name }
import ../../share/sequence { Pallet }
import ../../share/trace { Charge }
import ../../share/yard { count_extra, Move }
import ./floor { Floor }
import ./game { move_time }
import ./logbook { either_of, entries_of, EntryLine }
import ./pallets { PalletTag }
import ./retry { Retry }
import ./turning_points { TurningPoints }

// `known` are other runs of the same shift, which help the search for turning points.
pub view RunReview(
  played: Board,
  known: List<Board> = [],
  has_turning_points: Bool = true,
  on.retry: Retry,
) {
  var better_run: Board? = none  // This takes the run's place in the replay.
  live replayed = @better_run else played
  live charges = trace.charges(@replayed)
  live total = @replayed.moves.size
  var shown = opening_position(played)

  action play_to(end: Int) {
    restart if running

    while @shown < end {
      await sleep(move_time)
      @shown += 1
    }
  }

  fn jump_to(position: Int) {
    play_to.stop()
    @shown = position.clamp(0, @total)
  }

  fn show_placement(pallet: Pallet, run: Board?) {
    @better_run = run
    stored_at = @replayed.moves.find_where(move => move.pallet == pallet)
    jump_to((stored_at else panic("every pallet is stored")) + 1)
    Window.focus("replay")
  }

  fn leave_better_run() {
    @better_run = none
    jump_to(opening_position(played))
    Window.focus("replay")
  }

  fn try_again(placement: Int) { on.retry(Retry { from: @replayed, kept: placement - 1 }) }

  fn play_or_pause() {
    if play_to.running { return play_to.stop() }
    if @shown == @total { @shown = 0 }
    play_to(@total)
  }

  <div class="with-sidebar">
    <div class="stack replay" id="replay" tabindex="-1">
      made = @replayed.moves[..@shown]
      if @better_run is some(run) {
        <div class="row better">
          <strong>"The better run, with {count_extra(run.moves)} extra moves"</strong>
          <button class="link end" on.click={leave_better_run()}>
            "Back to the run as played"
          </button>
        </div>
      }
      <div class="prompt row" role="status">
        if made.last() is some(move) {
          <p class.danger={move.is_extra()}>{logbook.describe(move)}</p>
        } else {
          <p>"The lanes are empty."</p>
        }
        <small class="muted end">
          "Move {@shown} of {@total} · {count_extra(made)} extra so far"
        </small>
      </div>
      <Floor depths={played.depths} moves={made} is_replay on.choose={}/>
      <div class="row controls">
        <button
          class="primary icon"
          aria-label={if play_to.running { "Pause" } else { "Play" }}
          on.click={play_or_pause()}
        >
          <Icon name={if play_to.running { icons.pause } else { icons.play }}/>
        </button>
        <button class="icon" aria-label="Previous move" on.click={jump_to(@shown - 1)}>
          <Icon name={icons.chevron_left}/>
        </button>
        <button class="icon" aria-label="Next move" on.click={jump_to(@shown + 1)}>
          <Icon name={icons.chevron_right}/>
        </button>
        <input
          type="range"
          aria-label="Move"
          min="0"
          max={@total}
          value={edit @shown}
          data-never-store=""
          on.input={play_to.stop()}
        />
      </div>
      <LatestPlacement made={made} on.retry={try_again(value)}/>
    </div>
    <aside class="stack">
      if has_turning_points {
        <TurningPoints
          played={played}
          known={known}
          on.show={show_placement(value.pallet, none)}
          on.show_better={show_placement(value.pallet, value.better_run)}
        />
      }
      <h2>
        if @better_run is none {
          "Where the extra moves came from"
        } else {
          "Extra moves in the better run"
        }
      </h2>
      if @charges.is_empty() {
        <p class="alert success">"There were none. No pallet was ever in the way."</p>
      }
      for charge in @charges {
        <ChargeCard
          charge={charge}
          is_current={@shown == charge.stored_at + 1}
          on.show={show_placement(charge.pallet, @better_run)}
        />
      }
      <h2>"Step by step"</h2>
      <Steps
        played={@replayed}
        shown={@shown}
        on.jump={jump_to(value)}
        on.retry={try_again(value)}
      />
    </aside>
  </div>
}

// The replay opens at the first costly placement, or else just before the first collection.
fn opening_position(played: Board) -> Int {
  if trace.charges(played).first() is some(charge) { return charge.stored_at + 1 }
  played.moves.find_where(move => move.motion is :ship) else 0
}

// Placements are counted from 1, here and in `Steps`.
view LatestPlacement(made: [Move], on.retry: Int) {
  stores = made.filter(move => move.motion is :store)

  <div class="row latest">
    if stores.last() is some(store) {
      <span class="muted">
        "Placement {stores.size}: {store.pallet.label} in {lane_name(store.lane)}"
      </span>
      <button class="end" on.click={on.retry(stores.size)}>"Try again from here"</button>
    }
  </div>
}

view ChargeCard(charge: Charge, is_current: Bool, on.show) {
  <article class="card finding charge" class.current={is_current}>
    <h3 class="row">
      <PalletTag pallet={charge.pallet}/>
      " in lane {lane_name(charge.lane)}"
      <span class="badge danger end">" +{charge.extra_moves}"</span>
    </h3>
    <ul>
      for step in charge.blocked key step {
        <li>
          "Blocked " <strong>{step.pallet.label}</strong>
          if step.kind is :surprise {
            ", a surprise collection"
          } else {
            ", an announced collection"
          }
        </li>
      }
    </ul>
    <p class="muted">
      if charge.clear_lanes.is_empty() {
        "By then, it would have blocked something in any lane with room."
      } else {
        "In lane {either_of(charge.clear_lanes)} it would have blocked nothing."
      }
    </p>
    <button class="link" on.click={on.show()}>"Show placement {charge.placement}"</button>
  </article>
}

view Steps(played: Board, shown: Int, on.jump: Int, on.retry: Int) {
  <ol class="timeline">
    for entry in entries_of(played.moves) {
      <li>
        <button
          class="plain"
          aria-current={if entry.start < shown <= entry.end { "step" }}
          on.click={on.jump(entry.end)}
        >
          <EntryLine entry={entry}/>
        </button>
        if entry.step.is_delivery() {
          placement = played.moves[..entry.end].count(move => move.motion is :store)
          <button
            class="link again"
            aria-label="Try again from here, placement {placement}"
            on.click={on.retry(placement)}
          >
            "Try again from here"
          </button>
        }
      </li>
    }
  </ol>
}
