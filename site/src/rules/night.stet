// A night's picking and walking. Only one pair walks at a time, and any others wait in line.
import ./walk { Position, route, sneaking, ticks_per_leg }
import ./yard { Block, Swap, Yard }

// Hitching up a ground floor takes this long, and so does letting it down again.
pub const hitching_ms = 700
const leg_ms = 750

// A swap that's under way.
pub data Walk { swap: Swap, ms: Size, whole_ms: Size }

pub fn Walk.tick(self) -> Size { max(0, @ms - hitching_ms) * ticks_per_leg / leg_ms }

pub fn Walk.sneaking_tick(self) -> Size { sneaking(@tick()) }

// Where a block is drawn. Both walkers keep to the same tick, which is what keeps them apart.
pub fn Walk.position(self, yard: Yard, block: Block) -> Position {
  route(yard, @swap, block).position(@sneaking_tick())
}

pub type Night {
  pub readonly picked: Block? = none,
  pub readonly swaps: List<Swap> = [],
  // The courtyard that was planned just before each of tonight's steps that still stands.
  pub readonly earlier_plans: List<Yard> = [],
  // A pair that was undone as it got to its feet. It sits down again, so walked_ms runs backward.
  pub readonly called_off: Swap? = none,
  walked_ms: Size = 0,
}
  // So a pair that's picked starts from its lots, and not part of the way round.
  claim if @is_still() { @walked_ms == 0 }
  // No pair is called off once it has left its lots.
  claim @called_off is none or @walked_ms < hitching_ms
  // The longest walk has seven legs.
  claim @walked_ms < 2 * hitching_ms + 7 * leg_ms

pub fn Night.new() -> Night { Night {} }

// Whether everyone has sat down.
pub fn Night.is_still(self) -> Bool { @swaps.is_empty() and @called_off is none }

// Whether the first pair in line has got up. Until then it's on its lots, and can be called off.
fn Night.is_pair_on_its_feet(self) -> Bool { @walked_ms >= hitching_ms }

// A second block makes a pair, and picking the same one again lets it go.
pub fn Night.pick(edit self, yard: Yard, block: Block) {
  claim @walked_ms == old @walked_ms
  claim @picked == (if old @picked is none { some(block) } else { none })
  claim if old @picked is some(first) and first != block {
    @swaps == old @swaps + [Swap { first, second: block }]
  } else {
    @swaps == old @swaps
  }

  match @picked.take() {
    none => @picked = block
    some(first) => if first != block {
      @earlier_plans.push(@planned(yard))
      @swaps.push(Swap { first, second: block })
    }
  }
}

pub fn Night.drop_pick(edit self) { @picked = none }

// Whether a block has been picked, and hasn't yet got to its feet.
pub fn Night.is_waiting(self, block: Block) -> Bool {
  started = if @is_pair_on_its_feet() { 1 } else { 0 }
  @picked == block or @swaps[started..].any(swap => swap.moves(block))
}

pub fn Night.walk(self, yard: Yard) -> Walk? {
  swap = @called_off else try @swaps.first()
  legs = route(yard, swap, swap.first).leg_count()
  Walk { swap, ms: @walked_ms, whole_ms: 2 * hitching_ms + legs * leg_ms }
}

// The courtyard after some swaps, in their order.
spec fn after_all(yard: Yard, swaps: [Swap]) -> Yard {
  last = swaps.last() else return yard
  after_all(yard, swaps[..swaps.size - 1]).after(last)
}

proof fn first_swap_keeps_the_plan(yard: Yard, swaps: [Swap]) {
  require swaps.size > 0
  claim after_all(yard.after(swaps[0]), swaps[1..]) == after_all(yard, swaps)

  if swaps.size > 1 { first_swap_keeps_the_plan(yard, swaps[..swaps.size - 1]) }
}

// The courtyard as it will be when every pair has walked.
pub fn Night.planned(self, yard: Yard) -> Yard {
  claim result == after_all(yard, @swaps)

  var planned = yard
  for swap in @swaps { planned = planned.after(swap) }
  planned
}

// The pair that's already out finishes its walk first.
pub fn Night.put_back(edit self, yard: Yard) {
  claim terminates
  claim @planned(yard) == Yard() and @picked is none
  claim @walked_ms == old @walked_ms
  claim if old @walk(yard) is some(walk) { @walk(yard) == walk }

  @picked = none
  @earlier_plans.push(@planned(yard))

  // The pair that's out is the first in line. But one that was called off has left the line, and
  // while it sits down, nobody in line has started.
  started = if @called_off is none { 1 } else { 0 }
  @swaps.truncate(started)
  @go_on_to(yard, Yard())
}

pub fn Night.can_undo(self) -> Bool { @picked is not none or not @earlier_plans.is_empty() }

// Lets a lone block sleep, or else takes back the latest step.
pub fn Night.undo(edit self, yard: Yard) {
  claim terminates
  claim @picked is none and @walked_ms == old @walked_ms
  claim if old @walk(yard) is some(walk) { @walk(yard) == walk }
  claim if old @picked is none and old @earlier_plans.last() is some(plan) {
    @planned(yard) == plan and @earlier_plans + [plan] == old @earlier_plans
  } else {
    identical(self, Night { ..old self, picked: none })
  }

  // If the step was the last pair in line, and that isn't on its feet, it just leaves the line.
  spec line = old @swaps
  spec ahead = line[..max(0, line.size - 1)]
  spec is_last_waiting = line.size > (if old @walked_ms < hitching_ms { 0 } else { 1 })
  spec just_leaves = is_last_waiting and old @earlier_plans.last() == after_all(yard, ahead)
  claim if old @picked is none and just_leaves { @swaps == ahead }

  if @picked.take() is not none { return }
  goal = @earlier_plans.pop() else return
  @shorten_line(yard, goal)
  @call_off_needless_walk(yard, goal)
  @go_on_to(yard, goal)
}

// Waiting pairs leave from the back of the line until `goal` is the plan, so those that are still
// wanted keep their turns. The first pair stays.
fn Night.shorten_line(edit self, yard: Yard, goal: Yard) {
  claim terminates
  claim identical(self, Night { ..old self, swaps: @swaps })
  claim @swaps.first() == old @swaps.first()
  claim @swaps.size <= 1 or @planned(yard) == goal

  spec line = old @swaps
  spec ahead = line[..max(0, line.size - 1)]
  claim if after_all(yard, ahead) == goal { @swaps == line or @swaps == ahead }

  while @swaps.size > 1 and @planned(yard) != goal {
    invariant if after_all(yard, ahead) == goal { @swaps == line or @swaps == ahead }
    decreases @swaps.size

    _ = @swaps.pop()
  }
}

// A pair that's alone in line drops out too, unless it's on its feet or its walk would be of use.
fn Night.call_off_needless_walk(edit self, yard: Yard, goal: Yard) {
  [first] = @swaps else return
  if @is_pair_on_its_feet() { return }
  if yard.after(first).stray_count(goal) < yard.stray_count(goal) { return }

  // If another pair is still sitting down, this one hasn't begun to get up.
  if @called_off is none { @called_off = first }
  @swaps.clear()
}

// Adds the fewest swaps that make `goal` the plan.
fn Night.go_on_to(edit self, yard: Yard, goal: Yard) {
  claim terminates
  claim @planned(yard) == goal
  claim identical(self, Night { ..old self, swaps: @swaps })
  claim if old @swaps.first() is some(swap) { @swaps.first() == swap }
  claim if old @planned(yard) == goal { @swaps == old @swaps }

  while @planned(yard).swap_toward(goal) is some(swap) {
    decreases @planned(yard).stray_count(goal)

    @swaps.push(swap)
  }
}

// The courtyard changes only when a pair has sat down. A pair hurries if others are waiting.
pub fn Night.advance(edit self, edit yard: Yard, ms: Size) {
  claim @planned(yard) == old @planned(yard) and @picked == old @picked
  claim @earlier_plans == old @earlier_plans
  claim @called_off == (if @walked_ms == 0 { none } else { old @called_off })
  claim if old @called_off is not none {
    yard == old yard and @swaps == old @swaps and @walked_ms == max(0, old @walked_ms - ms)
  } else if old @walk(yard) is some(walk) {
    walked = walk.ms + (if old @swaps.size > 1 { 2 * ms } else { ms })
    if walked < walk.whole_ms {
      yard == old yard and @swaps == old @swaps and @walked_ms == walked
    } else {
      yard == (old yard).after(walk.swap) and @swaps == (old @swaps)[1..] and @walked_ms == 0
    }
  } else {
    yard == old yard and self == old self
  }

  if @called_off is not none {
    @walked_ms = max(0, @walked_ms - ms)
    if @walked_ms == 0 { @called_off = none }
    return
  }

  walk = @walk(yard) else return
  walked = walk.ms + (if @swaps.size > 1 { 2 * ms } else { ms })
  if walked < walk.whole_ms {
    @walked_ms = walked
    return
  }

  proof first_swap_keeps_the_plan(yard, @swaps)
  yard = yard.after(@swaps.remove(0))
  @walked_ms = 0
}
