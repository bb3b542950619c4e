pub fn shuffled(swaps: [Swap]) -> Yard {
  var yard = Yard()
  for swap in swaps { yard = yard.after(swap) }
  yard
}

pub fn placed(yard: Yard, block: Block, lot: Lot) -> Yard {
  if yard.blocks[lot] == block { return yard }
  yard.after(Swap { first: block, second: yard.blocks[lot] })
}

// The 120 orders that the ring can have, each with Tomato Towers on its own lot.
pub fn all_rings() -> List<Yard> {
  var rings: List<Yard> = [Yard()]
  for lot in 1..lot_count {
    rings = rings.flat_map(yard => yard.blocks[lot..].map(block => placed(yard, block, lot)))
  }

  rings
}

expect Set.of(all_rings()).size == 120

test "a swap moves its two blocks and no others" {
  yard = shuffled([Swap { first: :mustard, second: :mint }])
  expect yard.blocks == [:tomato, :mint, :rose, :bluebell, :mustard, :plum]
  expect yard.stray_count(Yard()) == 2
}

test "the ring closes between the last lot and the first" {
  expect Yard().neighbor(:plum, :right) == :tomato
  expect Yard().neighbor(:tomato, :left) == :plum
}

test "five swaps bring any courtyard home" (swaps: List<Swap>) {
  var yard = shuffled(swaps)
  for _ in 0..5 {
    if yard.swap_toward(Yard()) is some(swap) { yard = yard.after(swap) }
  }

  expect yard == Yard()
}

test "no other way from one courtyard to another is shorter" (start: List<Swap>, way: List<Swap>) {
  var yard = shuffled(start)
  goal = shuffled(start + way)
  for _ in 0..min(way.size, 5) {
    if yard.swap_toward(goal) is some(swap) { yard = yard.after(swap) }
  }

  expect yard == goal
}
