import ./sequence { written }

fn mistakes_in(shorthand: Str) -> List<(Int?, Text)> {
  Plan { depths: [2, 1], steps: written(shorthand) }.mistakes().map(it => (it.step, it.message))
}

test "a sequence may fill the lanes, use a place again, and leave pallets behind" {
  expect mistakes_in("+milk +eggs +fish ?milk +wine -fish").is_empty()
}

test "each mistake is reported at its step" {
  expect mistakes_in("+milk +eggs +fish +wine -milk")
    == [(some(3), "There's no room left for Wine.")]
  expect mistakes_in("+milk -milk +milk") == [(some(2), "Milk can only be delivered once.")]
  expect mistakes_in("+milk -milk ?milk") == [(some(2), "Milk can only be collected once.")]
  expect mistakes_in("-milk +milk")
    == [(some(0), "Milk can't be collected before being delivered.")]
}

test "a sequence with nothing to collect isn't a puzzle" {
  found = mistakes_in(each("", "+milk"))
  expect found.size == 1 and found[0].0 is none
}
