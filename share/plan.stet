// What a supervisor sets up: the lanes, and the sequence that everyone works through.
import ./rulebook { is_delivered, is_in_stock, is_sound }
import ./sequence { Pallet, Step }
import ./yard { Depth }

pub const min_lanes = 2
pub const max_lanes = 6

// This is enough for every pallet to come and go.
pub const max_steps = 2 * Pallet.all.size

pub type Depths = List<Depth> where min_lanes <= it.size <= max_lanes, "Set up 2 to 6 lanes."
pub type Steps = List<Step> where it.size <= max_steps, "Keep the sequence to 48 steps."

pub data Plan { depths: Depths, steps: Steps }

pub fn capacity(depths: [Depth]) -> Int { depths.sum(depth => Int(depth)) }

// Lanes are known by their letters.
pub fn lane_name(lane: Int) -> Text { "ABCDEF"[lane..lane + 1] }

// `step` is a position in the sequence, or none for a mistake in the whole of it.
pub data Mistake { step: Int?, message: Text }

// Everything that stops a plan from being played. Blockers go back where they were, so a delivery
// finds room whenever the warehouse as a whole has some, whatever a player has chosen before.
pub fn Plan.mistakes(self) -> List<Mistake> {
  claim result.is_empty()
    == (is_sound(@depths, @steps) and any step in @steps { step.kind != :delivery })

  var mistakes = List<Mistake>(), delivered = List<Pallet>(), stored = List<Pallet>()
  for at, step in @steps {
    invariant mistakes.is_empty() == is_sound(@depths, @steps[..at])
    invariant if mistakes.is_empty() { are_tallies_of(@steps[..at], delivered, stored) }

    if objection(step, delivered, stored) is some(message) {
      mistakes.push(Mistake { step: at, message })
    } else if step.is_delivery() {
      if stored.size >= capacity(@depths) {
        mistakes.push(Mistake {
          step: at,
          message: "There's no room left for {step.pallet.label}.",
        })
      }

      delivered.push(step.pallet)
      stored.push(step.pallet)
    } else {
      proof rulebook.leaving_out(stored, step.pallet)
      stored.retain(pallet => pallet != step.pallet)
    }
  }

  if @steps.all(step => step.is_delivery()) {
    mistakes.push(Mistake { step: none, message: "A shift needs at least one collection." })
  }

  mistakes
}

spec fn are_tallies_of(steps: [Step], delivered: [Pallet], stored: [Pallet]) -> Bool {
  stored.size == rulebook.stock(steps) and every pallet: Pallet {
    delivered.has(pallet) == is_delivered(steps, pallet)
      and stored.count_of(pallet) == Int(is_in_stock(steps, pallet))
      and (delivered.has(pallet) or not rulebook.is_collected(steps, pallet))
  }
}

fn objection(step: Step, delivered: [Pallet], stored: [Pallet]) -> Text? {
  name = step.pallet.label
  match (step.is_delivery(), delivered.has(step.pallet), stored.has(step.pallet)) {
    (true, true, _) => "{name} can only be delivered once."
    (false, false, _) => "{name} can't be collected before being delivered."
    (false, true, false) => "{name} can only be collected once."
    else => none
  }
}

pub fn Plan.is_playable(self) -> Bool { @mistakes().is_empty() }
