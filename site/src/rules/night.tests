import ./cast { Resident }
import ./narration { narrate }
import ./play { Input, Play, feed, played, watch_next_morning }
import ./timetable { nightfall_ms }

fn pair(first: Block, second: Block) -> List<Input> { [:pick(first), :pick(second)] }

fn press(edit play: Play, inputs: [Input]) {
  for input in inputs { feed(edit play, input) }
}

// Waits for everyone to sit down, and returns the pairs that left their lots meanwhile.
fn settle(edit play: Play) -> List<Swap> {
  var walked = List<Swap>(), was_out = false
  while play.walk() is some(walk) {
    if walk.tick() > 0 and not was_out { walked.push(walk.swap) }
    was_out = walk.tick() > 0
    _ = play.advance(100)
  }

  walked
}

// The first night, with time to sit down after each group of presses.
fn unhurried(groups: [List<Input>]) -> Play {
  var play = played([:night])
  for inputs in groups {
    press(edit play, inputs)
    _ = settle(edit play)
  }

  play
}

// What lands in the next morning, apart from the favors that go as usual.
fn surprises(take play: Play) -> List<(Int, Text, Resident)> {
  watch_next_morning(edit play)
    .filter(((_, it)) => it is :knock_on(_) or it.story().ending != :ordinary)
    .map(((ms, it)) => (ms, it.title(), it.receiver()))
}

test "a swap that's undone leaves an ordinary morning" {
  play = unhurried([pair(:tomato, :mint), [:undo]])
  expect play.yard == Yard() and not play.night.can_undo()
  expect surprises(play).is_empty() and nightfall_ms(play.yard) == 47_000
}

test "each Undo takes back one more swap" {
  var play = unhurried([pair(:mustard, :rose), pair(:rose, :mint), [:undo]])
  expect surprises(play)
    == [(6000, "Coffee", :trombonist), (12_500, "Kiss", :cactus), (19_000, "Cat", :chimney)]
  play.undo()
  expect surprises(play).is_empty()
}

test "an undone pair that's waiting never leaves its lots, and a waiting dawn is called off" {
  var play = played([:night] + pair(:tomato, :mint) + [:pass(10)] + pair(:rose, :plum))
  if each(false, true) { play.ask_for_dawn() }
  expect Block.all.filter(it => play.night.is_waiting(it)) == [:rose, :plum]
  play.undo()
  expect not Block.all.any(it => play.night.is_waiting(it))
  expect settle(edit play) == [Swap { first: :tomato, second: :mint }]
  _ = play.advance(10_000)
  expect play.is_night()
  expect surprises(play).last() == some((46_500, "Gerald", :captain))
  expect nightfall_ms(play.yard) == 55_000
}

test "pairs that are in line ahead of an undone one keep their turns" {
  wanted = [Input.night] + pair(:tomato, :mint) + pair(:plum, :rose) + pair(:rose, :mustard)
  expect played(wanted + pair(:bluebell, :mint) + [:undo]) == played(wanted)
}

test "an undone pair sits down again if it isn't yet on its feet, and otherwise walks both ways" {
  var play = played([:night] + pair(:tomato, :mint))
  ms = each(0, 300, 699, 700, 2000)
  _ = play.advance(ms)
  play.undo()
  expect settle(edit play).size == (if ms < 700 { 0 } else { 2 })
  expect play == played([:night])
}

test "a pair sits down again as gently as it got up, and the dawn or the next pair waits for it" {
  var play = played([:night] + pair(:tomato, :mint) + [:pass(6), :undo])
  expect narrate(play).starts_with("Night.")
  wants_dawn = each(false, true)
  press(edit play, if wants_dawn { [:dawn] } else { pair(:rose, :plum) })
  for ms in [600, 500, 400, 300, 200, 100] {
    expect play.walk() is some(walk) and walk.swap.moves(:tomato) and walk.ms == ms
    _ = play.advance(100)
  }

  expect play.yard == Yard() and play.is_night() != wants_dawn
  if not wants_dawn { expect play == played([:night] + pair(:rose, :plum)) }
}

test "a second Undo doesn't call off a pair that's getting up to go back" {
  var play = unhurried([pair(:tomato, :plum), pair(:rose, :bluebell)])
  press(edit play, [:undo, :pass(3), :undo])
  expect settle(edit play).map(it => it.moves(:rose)) == [true, false] and play.yard == Yard()
}

test "putting them back is one step, however many swaps it takes" {
  var play = unhurried([pair(:tomato, :plum), pair(:rose, :bluebell), [:put_back], [:undo]])
  expect surprises(play).count(it => it.0 > 42_500) == 4 and nightfall_ms(play.yard) == 79_000
  play.undo()
  expect settle(edit play).size == 1
  expect surprises(play).filter(it => it.0 > 42_500)
    == [(46_500, "Gerald", :grump), (54_500, "Sooty hat", :magician)]
  expect nightfall_ms(play.yard) == 63_000
}

test "undoing Put them back part of the way home leaves the others where they are" {
  var play = unhurried([pair(:tomato, :plum), pair(:rose, :bluebell), pair(:mustard, :mint)])
  yard = play.yard
  press(edit play, [:put_back, :pass(10), :undo])
  walked = settle(edit play)
  expect walked.size == 2 and walked.all(it => it.moves(:tomato) and it.moves(:plum))
  expect play.yard == yard
}

test "undoing Put them back wakes a waiting pair that it had sent to sleep" {
  before = [Input.night] + pair(:tomato, :mint) + [:pass(10)] + pair(:rose, :plum)
  expect played(before + [:put_back, :undo]) == played(before)
}

// Dawn is asked for while the second of two pairs walks, and then Put them back is pressed.
fn put_back_as_dawn_waits() -> Play {
  var play = unhurried([pair(:tomato, :plum)])
  press(edit play, pair(:rose, :bluebell) + [:pass(10), :dawn, :put_back])
  play
}

test "Put them back calls off a waiting dawn, and its Undo brings back only the plan" {
  var play = put_back_as_dawn_waits()
  half_a_minute = List.filled(300, Input.pass(1))
  press(edit play, half_a_minute)
  expect play.is_night() and play.yard == Yard() and play.night.can_undo()
  press(edit play, [Input.undo] + half_a_minute)
  expect play.is_night()
  expect surprises(play).count(it => it.0 > 42_500) == 4 and nightfall_ms(play.yard) == 79_000
}

test "a dawn that's asked for again after Put them back waits for the walkers, and then comes" {
  var play = put_back_as_dawn_waits()
  press(edit play, [:dawn, :pass(1)])
  expect play.is_night()
  _ = settle(edit play)
  expect play.morning_ms == 0 and play.yard == Yard()
  expect surprises(play).is_empty() and nightfall_ms(play.yard) == 47_000
}

test "Undo goes back as far as nightfall, and no further" {
  var play = unhurried([pair(:bluebell, :mint), [:dawn, :pass(1), :night]])
  nightfall = play
  expect not play.night.can_undo()
  for input in [Input.undo, :put_back, :undo, :undo] {
    feed(edit play, input)
    _ = settle(edit play)
    expect (play == nightfall) == (input != :put_back)
  }

  expect surprises(play).last() == some((46_500, "Flung cat", :granny))
}

test "with a lone block awake, Undo only lets it sleep" {
  play = unhurried([pair(:mustard, :bluebell), [:pick(:plum)], [:undo]])
  expect play == unhurried([pair(:mustard, :bluebell)]) and play.night.can_undo()
  expect surprises(play)[0] == (6000, "Coffee", :nurse)
}

// A slow model, from README.md's rules for the night and for Undo. It keeps the steps themselves,
// and replays those that stand.
type Step = swap(Swap) | put_back

type Model {
  nightfall: Yard,
  steps: List<Step> = [],
  awake: Block? = none,
  wants_dawn: Bool = false,
}

fn Model.plan(self) -> Yard {
  var yard = @nightfall
  for step in @steps {
    yard = if step is :swap(swap) { yard.after(swap) } else { Yard() }
  }

  yard
}

fn Model.can_undo(self) -> Bool { @awake is not none or not @steps.is_empty() }

fn Model.hear(edit self, input: Input) {
  if input == :dawn { @wants_dawn = true }
  if input is :pick(_) | :put_back or (input == :undo and @can_undo()) { @wants_dawn = false }
  match input {
    :pick(second) => match @awake.take() {
      none => @awake = second
      some(first) => if first != second { @steps.push(:swap(Swap { first, second })) }
    }
    :put_back => {
      @awake = none
      @steps.push(:put_back)
    }
    :undo => if @awake.take() is none { _ = @steps.pop() }
    :drop_pick | :dawn => @awake = none
    :night | :wind(_) | :pass(_) => {}
  }
}

// Plain inputs seldom make a line of pairs, or several Undos in a row.
data Burst { pairs: List<Swap>, asks_for_dawn: Bool, other: Input, tenths: u8, undos: u8 }

fn Burst.inputs(self) -> List<Input> {
  @pairs.flat_map(it => pair(it.first, it.second))
    + List.filled(if @asks_for_dawn { 1 } else { 0 }, Input.dawn)
    + [@other, :pass(@tenths % 40)]
    + List.filled(@undos % 5, Input.undo)
}

test "night after night, the plan is that of the steps that still stand" (bursts: List<Burst>) {
  var play = played([:night]), model = Model { nightfall: Yard() }
  for input in bursts.flat_map(it => it.inputs()) {
    feed(edit play, input)
    model.hear(input)
    if not play.is_night() {
      expect model.wants_dawn and play.yard == model.plan()
      model = Model { nightfall: play.yard }
      play.skip_to_night()
    }

    expect play.planned_yard() == model.plan() and play.night.picked == model.awake
    expect play.night.can_undo() == model.can_undo() and play.is_dawn_due() == model.wants_dawn
  }
}

// Each ring of blocks that want one another's lots takes one swap fewer than it has blocks.
fn fewest_swaps(yard: Yard, goal: Yard) -> Int {
  var seen = Set<Block>(), rings = 0
  for start in Block.all {
    if not seen.has(start) { rings += 1 }
    var block = start
    while not seen.has(block) {
      seen.add(block)
      block = yard.blocks[goal.lot_of(block)]
    }
  }

  Block.all.size - rings
}

test "Undo either just shortens the line, or leaves the fewest swaps" (bursts: List<Burst>) {
  var play = Play()
  for input in bursts.flat_map(it => it.inputs()) {
    play.skip_to_night()
    (line, walk) = (play.night.swaps, play.walk())
    feed(edit play, input)
    left = play.night.swaps
    if input != :undo or (left.size <= line.size and left == line[..left.size]) { continue }
    if walk is some(out) and out.ms >= 700 {
      expect left.size == 1 + fewest_swaps(play.yard.after(out.swap), play.planned_yard())
    } else {
      expect left.size == fewest_swaps(play.yard, play.planned_yard())
    }
  }
}
