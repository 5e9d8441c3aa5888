import random { Rng }
import ./sequence { arrivals, written }
import ./shuffle { random_plan }
import ./yard { count_extra, Depth }

// A plan of any size, and a finished run of it by someone who picks lanes at random.
pub fn random_run(seed: Int, largest: Int = 6) -> (Plan, List<Int>) {
  var rng = random.new(seed), depths = List<Depth>()
  for _ in 0..rng.between(2, largest) { depths.push(rng.between(1, largest)) }
  made = random_plan(edit rng, depths)
  (copy made, random_placements(edit rng, made))
}

pub fn random_placements(edit rng: Rng, made: Plan) -> List<Int> {
  var placements = List<Int>()
  for _ in arrivals(made.steps) {
    lanes = List.filled_by(made.depths.size, lane => Int(lane))
    with_room = lanes.filter(lane => replay(made, placements + [lane]) is not none)
    placements.push(rng.choice(with_room) else panic("a playable plan got stuck"))
  }

  placements
}

const large_shapes: List<Depths> = [
  [6, 6, 6, 6],
  [6, 5, 4, 3, 2, 1],
  [5, 5, 5, 5],
  [4, 4, 4, 4, 4, 4],
]

// A large shift, and a run of it with no extra moves. They're made up together, by only ever
// collecting a pallet that's at the front of its lane.
pub fn shift_with_free_run(seed: Int) -> (Plan, List<Int>) {
  depths = large_shapes[seed.floor_mod(large_shapes.size)]
  var rng = random.new(seed), steps = List<Step>(), placements = List<Int>()
  var lanes = List.filled(depths.size, List<Pallet>())
  while steps.size < 2 * Pallet.all.size {
    lane = rng.below(lanes.size)
    if Pallet.all.get(placements.size) is some(pallet) and rng.chance(0.9) {
      if lanes[lane].size == depths[lane] { continue }
      lanes[lane].push(pallet)
      placements.push(lane)
      steps.push(Step { kind: :delivery, pallet })
    } else if lanes[lane].pop() is some(pallet) {
      steps.push(Step { kind: :announced, pallet })
    }
  }

  (Plan { depths, steps }, placements)
}

// Reads placements such as "ABBA".
pub fn lanes_of(letters: Str) -> List<Int> { letters.bytes.map(letter => Int(letter - 'A')) }

pub fn played(made: Plan, placements: [Int]) -> Board {
  replay(made, placements) else panic("those placements were refused")
}

// Tries every run with the real crane.
pub fn fewest_extra_moves(made: Plan, placements: [Int]) -> Int? {
  so_far = try replay(made, placements)
  if so_far.is_finished() { return count_extra(so_far.moves) }
  lanes = List.filled_by(made.depths.size, lane => Int(lane))
  lanes.filter_map(lane => fewest_extra_moves(made, placements + [lane])).min()
}

fn small() -> Plan {
  Plan { depths: [2, 1], steps: written("+milk +eggs ?milk +fish -eggs ?fish") }
}

test "a surprise stays out of sight until it happens" {
  waiting = played(small(), [0])
  expect waiting.at_dock() == Pallet.eggs and waiting.upcoming == written("+eggs +fish -eggs")
  expect waiting.moves.size == 1

  surprised = played(small(), [0, 0])
  expect surprised.upcoming == written("+fish -eggs")
  expect surprised.moves.size == 5 and count_extra(surprised.moves) == 2
}

test "the last placement runs the sequence to its end" {
  finished = played(small(), [1, 0, 1])
  expect finished.is_finished() and finished.at_dock() is none and finished.moves.size == 6
}

test "a full lane, a missing lane and a spare placement are all refused" {
  expect replay(small(), [1, 1]) is none
  expect replay(small(), [each(-1, 2)]) is none
  expect replay(small(), [1, 0, 1, 0]) is none
}

test "a shuffled plan is playable, and can be finished whichever lanes are chosen" (seed: Int) {
  (made, placements) = random_run(seed)
  expect made.is_playable() and played(made, placements).is_finished()
}

// This has no crane. It counts the pairs in one lane where the later pallet is there when the
// earlier one is called for.
fn blocking_pairs(steps: [Step], placements: [Int]) -> Int {
  stays = arrivals(steps).map(
    pallet => (
      steps.find_where(it => it.pallet == pallet) else never,
      steps.find_where(it => it.pallet == pallet and it.kind != :delivery) else steps.size,
    )
  )

  var pairs = 0
  for back in 0..stays.size {
    for front in back + 1..stays.size {
      is_in_the_way = stays[front].0 < stays[back].1 < stays[front].1
      if placements[back] == placements[front] and is_in_the_way { pairs += 1 }
    }
  }

  pairs
}

test "a run takes a move for each step, and two for each pallet that's in the way" (seed: Int) {
  (made, placements) = random_run(seed)
  (moves, pairs) = (played(made, placements).moves, blocking_pairs(made.steps, placements))
  expect count_extra(moves) == 2 * pairs and moves.size == made.steps.size + 2 * pairs
}

test "a board is the same with or without the surprises that are still to come" (seed: Int) {
  (made, placements) = random_run(seed)
  for placed, pallet in arrivals(made.steps) {
    now = made.steps.find(Step { kind: :delivery, pallet }) else never
    calm = made.steps[..now] + made.steps[now..].filter(step => step.kind != :surprise)
    so_far = placements[..placed]
    expect played(made, so_far) == played(Plan { ..made, steps: calm }, so_far)
  }
}

test "a plan that has been meddled with is only called playable if it is" (seed: Int) {
  var rng = random.new(seed), placements = List<Int>()
  var steps: List<Step> = random_plan(edit rng, [2, 1, 2]).steps
  moved = rng.choice(steps) else never
  if rng.chance(0.8) { steps.retain(step => step != moved) }
  steps.insert(rng.below(steps.size + 1), moved)
  made = Plan { depths: [2, 1, 2], steps }
  for _ in arrivals(steps) {
    placements.push(
      [0, 1].first_where(lane => replay(made, placements + [lane]) is not none) else 2
    )
  }

  has_no_repeats = Set.of(steps).size == steps.size
  expect made.is_playable() == (has_no_repeats and replay(made, placements) is not none)
}
