import ./sequence { written }

// Apples, books, coffee and drums fill the first lane, from back to front. The second is empty.
fn stocked() -> Yard {
  var yard = Yard([4, 1])
  for step in written("+apples +books +coffee +drums") {
    if yard.has_room_in(0) { yard.store(step, 0) }
  }

  yard
}

fn moves_after_stocking(yard: Yard) -> List<Text> {
  yard.moves[4..].map(move => "{move.motion.name} {move.pallet.name}")
}

test "the pallet at the front goes in one move" {
  var yard = stocked()
  expect yard.collect(Step { kind: :announced, pallet: :drums })
  expect moves_after_stocking(yard) == ["ship drums"]
  expect count_extra(yard.moves) == 0
}

test "blockers leave from the front, and go back in their old order" {
  var yard = stocked()
  expect yard.collect(Step { kind: :surprise, pallet: :books })
  expect moves_after_stocking(yard)
    == ["set_aside drums", "set_aside coffee", "ship books", "put_back coffee", "put_back drums"]
  expect yard.lanes[0].pallets == [Pallet.apples, Pallet.coffee, Pallet.drums]
  expect count_extra(yard.moves) == 4
}

test "a pallet that isn't there can't be collected" {
  var yard = stocked()
  expect not yard.collect(Step { kind: :announced, pallet: :wine })
  expect yard == stocked()
}

test "there's no room in a full lane, or in one that doesn't exist" {
  expect stocked().has_room_in(1)
  expect not stocked().has_room_in(each(-1, 0, 2))
}
