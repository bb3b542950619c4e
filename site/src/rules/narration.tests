import ./cast { Resident }
import ./play { Step, played }
import ./yard { Block, Swap, shuffled }

test "the morning's end counts what went wrong, and who's the better for it" {
  expect summary(Yard()).starts_with("Everything went where it always goes.")
  expect summary(shuffled([Swap { first: :mustard, second: :rose }]))
    == "3 mishaps, and nobody will admit to a thing."

  first = Swap { first: :mustard, second: :bluebell }
  expect summary(shuffled([first])) == "3 mishaps, but 2 lonely people had a better morning."
  best =
    shuffled([first, Swap { first: :rose, second: :plum }, Swap { first: :mustard, second: :rose }])
  expect summary(best) == "Nobody in the courtyard is lonely today. That was well worth 3 mishaps."
}

test "moving the whole ring along by one lot changes nobody's morning" {
  yard = shuffled(Block.all[1..].map(second => Swap { first: :tomato, second }))
  expect summary(yard).starts_with("Every block has moved")
}

// A word that any caption about the receiver has.
table mention(receiver: Resident) -> Str {
  :grump      => "Mr. Grunt"
  :nurse      => "Nurse Ada"
  :trombonist => "trombone"
  :captain    => "Captain Stubbs"
  :sweetheart => "Rollo"
  :widower    => "Mr. Finch"
  :diver      => "diving helmet"
  :granny     => "Granny Oona"
  :banker     => "Mr. Dunn"
  :magician   => "Zucchini"
  else        => receiver.name
}

test "just as a favor lands, the caption says who's really there" (picks: List<Block>) {
  var play = played([:night] + picks.map(block => Step.pick(block)) + [:dawn])
  while play.is_night() { _ = play.advance(5000) }
  for favor in Favor.all {
    name = mention(favor.delivery(play.yard).receiver())
    play.wind_to(favor)
    _ = play.advance(2499)
    expect narrate(play).contains(favor.sender.title) and not narrate(play).contains(name)
    _ = play.advance(1)
    expect narrate(play).contains(name)
  }
}
