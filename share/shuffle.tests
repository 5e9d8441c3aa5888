import ./sequence { arrivals, collected_at }

// A player can count the pallets with no announced collection. Whoever also knew how many of those
// stay to the end would know how many surprises there are.
fn staying_in(made: Plan) -> Int {
  arrivals(made.steps).count(pallet => collected_at(made.steps, pallet) is none)
}

test "in the smallest warehouses too, silence about a pallet doesn't always mean a surprise" {
  var rng = random.new(1), staying = 0
  for _ in 0..100 { staying += staying_in(random_plan(edit rng, [2, 1])) }
  expect staying > 0
}
