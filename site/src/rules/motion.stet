// The proof that blocks, as they're drawn, go from lot to lot without a jump. Nothing here runs on
// the page.
import ./clearance { blocks_never_jump }
import ./night { Night, Walk, hitching_ms }
import ./walk { Position, Route, lot_spot, route, sneaking, ticks_per_leg }
import ./yard { Block, Yard }

pub spec fn is_on_its_lot(position: Position, yard: Yard, block: Block) -> Bool {
  spot = lot_spot(yard.lot_of(block))
  position.x == spot.x * ticks_per_leg and position.z == spot.z * ticks_per_leg
}

pub spec fn is_within(a: Position, b: Position, distance: Int) -> Bool {
  (a.x - b.x).abs() <= distance * ticks_per_leg and (a.z - b.z).abs() <= distance * ticks_per_leg
}

// A block is on its old lot while it gets up, and on its new one while it sits down.
pub proof fn walks_are_drawn_from_lot_to_lot(night: Night, yard: Yard, ms: Size, block: Block) {
  claim if night.walk(yard) is some(walk) {
    position = Walk { ..walk, ms }.position(yard, block)
    (if ms <= hitching_ms or not walk.swap.moves(block) { is_on_its_lot(position, yard, block) })
      and (if ms >= walk.whole_ms - hitching_ms {
        is_on_its_lot(position, yard.after(walk.swap), block)
      })
  }
}

// For scale, a block's circle is 214 across.
pub proof fn walks_are_drawn_going_forward(walk: Walk, later_ms: Size, yard: Yard, block: Block) {
  require walk.ms <= later_ms

  spec later = Walk { ..walk, ms: later_ms }
  claim walk.sneaking_tick() <= later.sneaking_tick()
  claim is_within(walk.position(yard, block), later.position(yard, block), 6 + later_ms - walk.ms)

  sneaking_goes_forward(walk.tick(), later.tick())
  ticks_add_up(route(yard, walk.swap, block), walk.sneaking_tick(), later.sneaking_tick())
}

proof fn sneaking_goes_forward(from: Size, to: Size) {
  require from <= to < (1 << 55)  // Every walk's tick is less, and darting ahead can't overflow.
  claim 0 <= sneaking(to) - sneaking(from) <= 2 * (to - from)

  if from < to { sneaking_goes_forward(from, to - 1) }
}

proof fn ticks_add_up(path: Route, from: Size, to: Size) {
  require from <= to
  claim is_within(path.position(from), path.position(to), 3 * (to - from))

  if from < to {
    ticks_add_up(path, from, to - 1)
    blocks_never_jump(path, to)
  }
}
