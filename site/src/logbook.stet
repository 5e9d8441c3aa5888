// Puts the crane's moves into words.
import ../../share/plan { lane_name }
import ../../share/sequence { Step }
import ../../share/yard { Move }
import ./pallets { KindLabel, PalletTag }

pub fn describe(move: Move) -> Text {
  (name, lane) = (move.pallet.label, lane_name(move.lane))
  alarm = if move.step.kind is :surprise { "Surprise! " } else { "" }
  match move.motion {
    :store => "Storing {name} in lane {lane}."
    :set_aside => "{alarm}Moving {name} aside to reach {move.step.pallet.label}."
    :ship => "{alarm}Loading {name} onto the truck."
    :put_back => "Putting {name} back in lane {lane}."
  }
}

// Gives "B", "B or C", or "B, C or D".
pub fn either_of(lanes: [Int]) -> Text {
  var names = lanes.map(lane_name)
  last = names.pop() else return ""
  if names.is_empty() { last } else { "{names.join(", ")} or {last}" }
}

// The moves from `start` up to `end`, which one step called for.
pub data Entry { key start: Int, end: Int, step: Step, lane: Int, extra_moves: Int = 0 }

pub fn entries_of(moves: [Move]) -> List<Entry> {
  var entries = List<Entry>()
  for at, move in moves {
    if entries.last()?.step != move.step {
      entries.push(Entry { start: at, end: at, step: move.step, lane: move.lane })
    }

    edit entry = entries[entries.size - 1]
    entry.end += 1
    if move.is_extra() { entry.extra_moves += 1 }
  }

  entries
}

pub view EntryLine(entry: Entry) {
  <KindLabel kind={entry.step.kind}/>
  " "
  <span class="what"><PalletTag pallet={entry.step.pallet}/></span>
  <span class="muted">
    " {if entry.step.is_delivery() { "to" } else { "from" }} {lane_name(entry.lane)}"
  </span>
  if entry.extra_moves > 0 {
    <span class="badge danger end">" +{entry.extra_moves}"</span>
  }
}
