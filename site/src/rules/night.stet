// A night's picking and walking. Only one pair walks at a time, and any others wait in line.
import ./walk { route, ticks_per_leg }
import ./yard { Block, Swap, Yard }

// Hitching up a ground floor takes this long, and so does letting it down again.
pub const hitching_ms = 700
const leg_ms = 750

// A swap that's under way.
pub data Walk { swap: Swap, ms: Size, whole_ms: Size }

pub fn Walk.tick(self) -> Size { max(0, @ms - hitching_ms) * ticks_per_leg / leg_ms }

pub type Night {
  pub readonly picked: Block? = none,
  pub readonly swaps: List<Swap> = [],
  walked_ms: Size = 0,
}

pub fn Night.new() -> Night { Night {} }

// A second block makes a pair, and picking the same one again lets it go.
pub fn Night.pick(edit self, block: Block) {
  match @picked.take() {
    none => @picked = block
    some(first) => if first != block { @swaps.push(Swap { first, second: block }) }
  }
}

pub fn Night.drop_pick(edit self) { @picked = none }

// Whether a block has been picked, and hasn't yet got to its feet.
pub fn Night.is_waiting(self, block: Block) -> Bool {
  started = if @walked_ms < hitching_ms { 0 } else { 1 }
  @picked == block or @swaps[started..].any(swap => swap.moves(block))
}

pub fn Night.walk(self, yard: Yard) -> Walk? {
  swap = try @swaps.first()
  legs = route(yard, swap, swap.first).leg_count()
  Walk { swap, ms: @walked_ms, whole_ms: 2 * hitching_ms + legs * leg_ms }
}

// The courtyard as it will be when every pair has walked.
pub fn Night.planned(self, yard: Yard) -> Yard {
  var planned = yard
  for swap in @swaps { planned = planned.after(swap) }
  planned
}

// The pair that's already out finishes its walk first.
pub fn Night.send_home(edit self, yard: Yard) {
  claim @planned(yard) == Yard()

  @picked = none
  @swaps.truncate(1)
  while @planned(yard).swap_toward_home() is some(swap) { @swaps.push(swap) }
}

// The courtyard changes only when a pair has sat down. A pair hurries if others are waiting.
pub fn Night.advance(edit self, edit yard: Yard, ms: Size) {
  @walked_ms += if @swaps.size > 1 { 2 * ms } else if @swaps.size == 1 { ms } else { 0 }
  walk = @walk(yard) else return
  if walk.ms < walk.whole_ms { return }
  yard = yard.after(@swaps.remove(0))
  @walked_ms = 0
}
