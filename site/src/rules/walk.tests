import math { tau }

test "of two neighbors, one goes the long way round while the other waits its turn" {
  swap = Swap { first: :tomato, second: :mustard }
  short = route(Yard(), swap, :tomato)
  long = route(Yard(), swap, :mustard)
  expect short.leg_count() == 7 and long.leg_count() == 7
  expect short.position(200) == Position { x: 0, z: 34_000 }
  expect short.position(300) == Position { x: 0, z: 12_500 }
  expect long.position(300) == Position { x: 0, z: -12_500 }
  expect long.position(700) == Position { x: 0, z: 34_000 }
}

test "a block that isn't swapped stands still" (tick: u16) {
  path = route(Yard(), Swap { first: :tomato, second: :mustard }, :bluebell)
  expect path.position(tick) == Position { x: 0, z: -34_000 }
}

test "a sneaking walker is up to six ticks behind and then ahead, along a sine wave" {
  for tick in 0..1000 {
    expect F64(sneaking(tick)) == (F64(tick) - 6.0 * (F64(tick) * tau / 50.0).sin()).round()
  }
}
