import ./yard { Swap, Yard }

fn receivers(yard: Yard) -> List<Resident> {
  Favor.all.map(favor => favor.delivery(yard).receiver())
}

pub fn all_deliveries() -> List<Delivery> {
  Favor.all.flat_map(favor => favor.possible_deliveries())
}

test "on an ordinary morning, each favor reaches the one that it's meant for" {
  expect receivers(Yard()) == [:grump, :sweetheart, :granny, :captain, :bulldog, :banker]
}

test "one swap puts the coffee in the trombone, and another lands the kiss on the bulldog" {
  expect receivers(Yard().after(Swap { first: :mustard, second: :rose }))
    == [:trombonist, :cactus, :chimney, :captain, :bulldog, :banker]
  expect receivers(Yard().after(Swap { first: :mustard, second: :mint }))
    == [:captain, :bulldog, :granny, :grump, :sweetheart, :banker]
}

test "a story is ordinary just if it happens in the ordinary courtyard" {
  for delivery in all_deliveries() {
    expect (story(delivery).ending == :ordinary) == (delivery == delivery.favor.delivery(Yard()))
  }
}

test "there are three better mornings, and one courtyard can have them all" {
  expect all_deliveries().count(delivery => story(delivery).ending == :better) == 3

  yard = Yard()
    .after(Swap { first: :mustard, second: :bluebell })
    .after(Swap { first: :rose, second: :plum })
    .after(Swap { first: :mustard, second: :rose })
  expect Favor.all.filter(favor => story(favor.delivery(yard)).ending == :better)
    == [:coffee, :pancake, :hat]
}
