// Makes up a playable sequence, for a supervisor to start from.
import random { Rng }
import ./plan { capacity, Depths, Plan }
import ./sequence { Kind, Pallet, Step }

const surprise_chance = 0.3

pub fn random_plan(edit rng: Rng, depths: Depths) -> Plan {
  room = capacity(depths)
  var waiting = rng.sample(Pallet.all, room + room / 3)
  var steps = List<Step>(), stored = List<Pallet>()

  // Some pallets may stay to the end, so that silence about one doesn't give away a surprise. Their
  // number varies, or a player could subtract it from the silent ones.
  staying = rng.between(0, min(room, waiting.size) / 2)
  while not waiting.is_empty() or stored.size > staying {
    // Deliveries slow down as the lanes fill, which keeps the warehouse busy but seldom full.
    fullness = F64(stored.size) / F64(room)
    if stored.size < room
        and rng.chance(1.0 - fullness * fullness)
        and waiting.pop() is some(pallet) {
      steps.push(Step { kind: :delivery, pallet })
      stored.push(pallet)
    } else {
      kind: Kind = if rng.chance(surprise_chance) { :surprise } else { :announced }
      steps.push(Step { kind, pallet: stored.remove(rng.below(stored.size)) })
    }
  }

  Plan { depths, steps }
}
