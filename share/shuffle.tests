import ./sequence { arrivals, collected_at }

// A player can count the pallets with no announced collection. Whoever also knew how many of those
// stay to the end would know how many surprises there are.
fn staying_in(made: Plan) -> Int {
  arrivals(made.steps).count(pallet => collected_at(made.steps, pallet) is none)
}

test "in the smallest warehouses too, silence about a pallet doesn't always mean a surprise" {
  var rng = random.new(1), staying = 0
  for _ in 0..100 { staying += staying_in(random_plan(edit rng, [2, 1])) }
  expect staying > 0
}

test "whatever the lanes, a player can't be sure how many surprises a shuffled shift has" (
  depths: Depths,
) {
  shuffles = 400

  // By the number of silent pallets, how often each number of surprises came up.
  var rng = random.new(1), tallies = Map<Int, Map<Int, Int>>()
  for _ in 0..shuffles {
    made = random_plan(edit rng, depths)
    surprises = made.steps.count(step => step.kind is :surprise)
    tallies.get_or_insert(surprises + staying_in(made), Map()).get_or_insert(surprises, 0) += 1
  }

  // Two pallets leave little to guess, so there the best guess is right three times in four.
  right_guesses = tallies.values().sum(tally => tally.values().max() else never)
  expect 100 * right_guesses / shuffles <= 80
}
