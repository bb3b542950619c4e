import ./yard { Block, Swap, shuffled }

test "the morning's end counts what went wrong, and who's the better for it" {
  expect summary(Yard()).starts_with("Everything went where it always goes.")
  expect summary(shuffled([Swap { first: :mustard, second: :rose }]))
    == "3 mishaps, and nobody will admit to a thing."

  first = Swap { first: :mustard, second: :bluebell }
  expect summary(shuffled([first])) == "3 mishaps, but 2 lonely people had a better morning."
  best =
    shuffled([first, Swap { first: :rose, second: :plum }, Swap { first: :mustard, second: :rose }])
  expect summary(best) == "Nobody in the courtyard is lonely today. That was well worth 3 mishaps."
}

test "moving the whole ring along by one lot changes nobody's morning" {
  yard = shuffled(Block.all[1..].map(second => Swap { first: :tomato, second }))
  expect summary(yard).starts_with("Every block has moved")
}
