import ./yard { Swap, shuffled }

pub fn swapped(pairs: [(Block, Block)]) -> Yard {
  shuffled(pairs.map(((first, second)) => Swap { first, second }))
}

// No courtyard has more knock-ons than this one's four.
pub fn busiest_yard() -> Yard { swapped([(:tomato, :plum), (:rose, :bluebell)]) }

fn reached(yard: Yard) -> List<(KnockOn, Resident)> {
  KnockOn.all.filter_map(it => it.flight(yard)).map(it => (it.knock_on, it.receiver()))
}

test "each of the five mishaps carries on one block further" {
  expect reached(swapped([(:tomato, :mint)])) == [(:gerald, :captain)]
  expect reached(swapped([(:bluebell, :mint)])) == [(:cat, :granny)]
  expect reached(swapped([(:rose, :mint)])) == [(:bubble, :goldfish), (:waltz, :widower)]
  expect reached(busiest_yard())
    == [(:gerald, :grump), (:cat, :banker), (:bubble, :captain), (:hat, :granny)]
}

test "other mishaps set nothing off, and neither does a knock-on" {
  expect reached(swapped([(:mustard, :rose)])).is_empty()
  expect reached(swapped([(:tomato, :mint), (:rose, :plum)])) == [(:cat, :chimney)]
}

test "Gerald can reach four receivers, and there are twenty flights in all" {
  expect KnockOn.gerald.possible_flights().map(it => it.receiver())
    == [:grump, :trombonist, :nurse, :captain]
  expect Set.of(all_flights()).size == 20
}
