import ./cast { Resident }
import ./knock_ons { all_flights }
import ./sequels
import ./play { dawn_after }
import ./yard { Block, Swap, shuffled }

test "the morning's end counts what went wrong, and who's the better for it" {
  expect summary(Yard()).starts_with("Everything went where it always goes.")
  expect summary(shuffled([Swap { first: :mustard, second: :rose }]))
    == "3 mishaps, and nobody will admit to a thing."

  first = Swap { first: :mustard, second: :bluebell }
  expect summary(shuffled([first])) == "3 mishaps, but 2 lonely people had a better morning."
  best =
    shuffled([first, Swap { first: :rose, second: :plum }, Swap { first: :mustard, second: :rose }])
  expect summary(best) == "Nobody in the courtyard is lonely today. That was well worth 3 mishaps."
}

test "moving the whole ring along by one lot changes nobody's morning" {
  yard = shuffled(Block.all[1..].map(second => Swap { first: :tomato, second }))
  expect summary(yard).starts_with("Every block has moved")
}

// A word that any caption about the receiver has.
table mention(receiver: Resident) -> Str {
  :grump      => "Mr. Grunt"
  :nurse      => "Nurse Ada"
  :trombonist => "trombone"
  :captain    => "Captain Stubbs"
  :sweetheart => "Rollo"
  :widower    => "Mr. Finch"
  :diver      => "diving helmet"
  :granny     => "Granny Oona"
  :banker     => "Mr. Dunn"
  :magician   => "Zucchini"
  else        => receiver.name
}

test "just as a favor lands, the caption says who's really there" (picks: List<Block>) {
  var play = dawn_after(picks)
  for favor in Favor.all {
    name = mention(favor.delivery(play.yard).receiver())
    play.wind_to(:favor(favor.delivery(play.yard)))
    _ = play.advance(2499)
    expect narrate(play).contains(favor.sender.title) and not narrate(play).contains(name)
    _ = play.advance(1)
    expect narrate(play).contains(name)
  }
}

test "a knock-on's caption names its receiver, and its opening doesn't" {
  flight = each(all_flights())
  name = if flight.receiver() == :goldfish { "Gerald" } else { mention(flight.receiver()) }
  expect sequels.sequel(flight).caption.contains(name)
  expect not sequels.opening(flight.knock_on).contains(name)
}

fn caption_at(picks: [Block], ms: Size) -> Text {
  var play = dawn_after(picks)
  _ = play.advance(ms)
  narrate(play)
}

test "a knock-on is told after the hat, and then counted apart from the favors" {
  expect caption_at([:tomato, :mint], 46_499).starts_with("Meanwhile, the espresso")
  expect caption_at([:tomato, :mint], each(46_500, 50_499)).starts_with("Captain Stubbs catches")
  expect caption_at([:tomato, :mint], each(50_500, 54_999))
    == "4 mishaps, and nobody will admit to a thing. It all led to 1 knock-on."
  expect caption_at([:tomato, :mint], 55_000).starts_with("Nobody heard a thing.")
  expect caption_at([:rose, :mint], 58_500).ends_with("It all led to 2 knock-ons.")
  expect caption_at([:mustard, :rose], 42_500) == "3 mishaps, and nobody will admit to a thing."
}
