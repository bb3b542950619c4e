// The proof that blocks, as they're drawn, keep apart and go from lot to lot without a jump.
// Nothing here runs on the page.
import ./clearance { are_clear, blocks_never_jump, blocks_never_touch, is_within_ticks }
import ./play { Play, longest_frame_ms }
import ./night { Night, Walk, hitching_ms }
import ./walk { Position, Route, lot_spot, route, sneaking, ticks_per_leg }
import ./yard { Block, Yard }

fn standing(yard: Yard, block: Block) -> Position {
  spot = lot_spot(yard.lot_of(block))
  Position { x: Int(spot.x) * ticks_per_leg, z: Int(spot.z) * ticks_per_leg }
}

// Where a block is, by day or by night. picture/scene.tests checks that it's drawn there.
pub fn whereabouts(play: Play, block: Block) -> Position {
  walk = play.walk() else return standing(play.yard, block)
  walk.position(play.yard, block)
}

spec fn is_within(a: Position, b: Position, distance: Int) -> Bool {
  (a.x - b.x).abs() <= distance * ticks_per_leg and (a.z - b.z).abs() <= distance * ticks_per_leg
}

// A steady walker takes two ticks in 15 ms. Darting ahead can add twelve, and rounding one.
spec fn most_ticks(ms: Int) -> Int { ms * 2 / 15 + 13 }

pub proof fn blocks_are_always_apart(play: Play, one: Block, other: Block) {
  require one != other
  claim are_clear(whereabouts(play, one), whereabouts(play, other))

  if play.walk() is some(walk) {
    blocks_never_touch(play.yard, walk.swap, one, other, walk.sneaking_tick())
  }
}

// This holds from one walk to the next and at dawn too. A press takes no time, so it moves nothing.
// For scale, a block's circle is 214 across.
pub proof fn only_time_moves_a_block(before: Play, after: Play, ms: Size, block: Block) {
  require after.follows(before, ms)

  spec furthest = if ms == 0 { 0 } else { 6 + 2 * ms }
  claim is_within(whereabouts(before, block), whereabouts(after, block), furthest)
  claim is_within_ticks(whereabouts(before, block), whereabouts(after, block), most_ticks(2 * ms))

  if after.walk() is some(later) {
    walks_are_drawn_from_lot_to_lot(after.night, after.yard, later, later.ms, block)
  }

  if before.walk() is some(walk) and before.night.called_off is not none {
    walks_are_drawn_from_lot_to_lot(before.night, before.yard, walk, walk.ms, block)
    prove whereabouts(before, block) == whereabouts(after, block)
  } else if before.walk() is some(walk) {
    if after.walk() is some(later) and walk.ms <= later.ms {
      walks_are_drawn_going_forward(walk, later.ms, before.yard, block)
    }

    end_ms = max(walk.ms, walk.whole_ms)
    walks_are_drawn_going_forward(walk, end_ms, before.yard, block)
    walks_are_drawn_from_lot_to_lot(before.night, before.yard, walk, end_ms, block)
  }
}

// Middles are always 214 apart, so two blocks can't trade places between one frame and the next.
pub proof fn no_frame_skips_a_block_width(before: Play, after: Play, ms: Size, block: Block) {
  require after.follows(before, ms) and ms <= longest_frame_ms
  claim not are_clear(whereabouts(before, block), whereabouts(after, block))

  only_time_moves_a_block(before, after, ms, block)
}

// A block is on its old lot while it gets up, and on its new one while it sits down.
pub proof fn walks_are_drawn_from_lot_to_lot(
  night: Night,
  yard: Yard,
  walk: Walk,
  ms: Size,
  block: Block,
) {
  require night.walk(yard) == walk

  spec position = Walk { ..walk, ms }.position(yard, block)
  claim if ms <= hitching_ms or not walk.swap.moves(block) { position == standing(yard, block) }
  claim if ms >= walk.whole_ms - hitching_ms { position == standing(yard.after(walk.swap), block) }
}

pub proof fn walks_are_drawn_going_forward(walk: Walk, later_ms: Size, yard: Yard, block: Block) {
  require walk.ms <= later_ms

  spec later = Walk { ..walk, ms: later_ms }
  claim walk.sneaking_tick() <= later.sneaking_tick()
  claim is_within(walk.position(yard, block), later.position(yard, block), 6 + later_ms - walk.ms)
  claim is_within_ticks(
    walk.position(yard, block),
    later.position(yard, block),
    most_ticks(later_ms - walk.ms),
  )

  sneaking_goes_forward(walk.tick(), later.tick())
  ticks_add_up(route(yard, walk.swap, block), walk.sneaking_tick(), later.sneaking_tick())
}

proof fn sneaking_goes_forward(from: Size, to: Size) {
  require from <= to < (1 << 55)  // Every walk's tick is less, and darting ahead can't overflow.
  claim 0 <= sneaking(to) - sneaking(from) <= 2 * (to - from)

  if from < to { sneaking_goes_forward(from, to - 1) }
}

proof fn ticks_add_up(path: Route, from: Size, to: Size) {
  require from <= to
  claim is_within_ticks(path.position(from), path.position(to), to - from)

  if from < to {
    ticks_add_up(path, from, to - 1)
    blocks_never_jump(path, to)
  }
}
