import ./cast { Delivery }
import ./episodes { episodes }

// Any press that the viewer can make, or a wait.
pub type Input =
  | pick(Block)
  | drop_pick
  | put_back
  | undo
  | night
  | dawn
  | wind(line: u8)
  | pass(tenths: u8)

pub fn feed(edit play: Play, input: Input) {
  match input {
    :pick(block) => play.pick(block)
    :drop_pick => play.drop_pick()
    :put_back => play.put_back()
    :undo => play.undo()
    :night => play.skip_to_night()
    :dawn => play.ask_for_dawn()
    :wind(line) => {
      lines = episodes(play.yard)
      play.wind_to(lines[line % lines.size])
    }
    :pass(tenths) => _ = play.advance(Int(tenths) * 100)
  }
}

pub fn played(inputs: [Input]) -> Play {
  var play = Play()
  for input in inputs { feed(edit play, input) }
  play
}

pub fn dawn_after(picks: [Block]) -> Play {
  var play = played([:night] + picks.map(block => Input.pick(block)) + [:dawn])
  while play.is_night() { _ = play.advance(5000) }
  play
}

// Waits for dawn, and returns each episode of that morning with the time at which it landed.
pub fn watch_next_morning(edit play: Play) -> List<(Int, Episode)> {
  play.ask_for_dawn()
  while play.is_night() { _ = play.advance(500) }

  var log = List<(Int, Episode)>()
  while play.morning_ms is some(ms) {
    for episode in play.advance(500) { log.push((ms + 500, episode)) }
  }

  log
}

test "whatever has been done, putting the blocks back restores the first morning" (
  inputs: List<Input>,
) {
  var first = Play(), play = played([:night] + inputs + [:night, :put_back])
  expect watch_next_morning(edit play) == watch_next_morning(edit first)
}

test "favors land at the same times in every courtyard" (picks: List<Block>) {
  var play = played([:night] + picks.map(block => Input.pick(block)))
  favors = watch_next_morning(edit play).filter_map(((ms, episode)) => {
    if episode is :favor(delivery) { some((ms, delivery.favor)) } else { none }
  })

  expect favors == [
    (6000, :coffee), (12_500, :kiss), (19_000, :cat), (25_500, :shave), (32_000, :pancake),
    (38_500, :hat),
  ]
}

test "only time can move a pair that's out walking" (inputs: List<Input>) {
  var play = played([:night, :pick(:rose), :pick(:plum), :pass(10)])
  for input in inputs {
    (walk, yard) = (play.walk(), play.yard)
    feed(edit play, input)
    if walk is not none and input is not :pass(_) {
      expect play.walk() == walk and play.yard == yard
    }
  }
}

test "picking a block twice lets it go, and by day a pick does nothing" {
  expect played([:night, :pick(:rose), :pick(:rose)]).night == Night()
  expect played([:pick(:rose), :pick(:mint), :dawn]) == Play()
}

test "dawn waits for the walkers" {
  var play = played([:night, :pick(:rose), :pick(:plum), :dawn, :pass(51)])
  expect play.is_night() and play.yard == Yard()
  _ = play.advance(50)
  expect play.day == 2 and play.morning_ms == 0 and play.yard.lot_of(:rose) == 5
}

test "a favor that's watched twice is listed once" {
  play = played([:wind(2), :pass(30), :wind(2), :pass(30)])
  expect play.seen == [:favor(Delivery { favor: :cat, block: :bluebell })]
}

test "a knock-on is listed once its mishap lands, and stays listed when that's wound back" {
  var play = dawn_after([:tomato, :mint])
  _ = play.advance(5999)
  expect play.listed().size == 6
  _ = play.advance(1)
  expect play.listed().size == 7
  feed(edit play, :wind(0))
  expect play.listed().size == 7
}

test "if its mishap is wound past, a knock-on is listed as its turn begins, and still lands" {
  var play = dawn_after([:tomato, :mint, :rose, :plum])
  feed(edit play, :wind(5))
  _ = play.advance(6499)
  expect play.listed().size == 6
  _ = play.advance(1)
  expect play.morning_ms == 42_500 and play.listed().size == 7
  feed(edit play, :wind(5))
  expect play.listed().size == 7
  expect play.advance(10_500).map(it => it.receiver()) == [:granny, :chimney]
}

test "a knock-on isn't listed if both its mishap and its turn are wound past" {
  var play = dawn_after([:rose, :mint])
  for input in [Input.wind(4), :pass(30), :wind(7), :pass(10)] { feed(edit play, input) }
  expect play.listed()[6..].map(it => it.title()) == ["Waltz"]
}
