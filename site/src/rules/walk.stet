// How two blocks change places without touching anything.
//
// The middle of the courtyard is a roundabout, with a stop in front of each lot. Both walkers go
// round it the same way, and the one with less far to go waits until the other is opposite.
import ./yard { Block, Lot, Swap, Yard, lot_count }

// No part of a block, however it leans or turns, is further than this from its middle.
pub const block_radius = 107

// A walk is made of straight legs, and each is counted out in ticks.
pub const ticks_per_leg = 100
pub const ticks_per_step = 50

// A place on the ground, from the middle of the courtyard. Lot 0 lies along z.
pub data Spot { x: i16, z: i16 }

// A place on the way between two spots. It's multiplied by ticks_per_leg, so nothing is rounded.
pub data Position { x: Int, z: Int }

pub table lot_spot(lot: Lot) -> Spot {
  0    => Spot { x: 0, z: 340 }
  1    => Spot { x: 294, z: 170 }
  2    => Spot { x: 294, z: -170 }
  3    => Spot { x: 0, z: -340 }
  4    => Spot { x: -294, z: -170 }
  else => Spot { x: -294, z: 170 }
}

table roundabout_stop(lot: Lot) -> Spot {
  0    => Spot { x: 0, z: 125 }
  1    => Spot { x: 108, z: 62 }
  2    => Spot { x: 108, z: -62 }
  3    => Spot { x: 0, z: -125 }
  4    => Spot { x: -108, z: -62 }
  else => Spot { x: -108, z: 62 }
}

// One block's part in a swap. A block that stays put has the same lot at both ends.
pub data Route { from: Lot, to: Lot }

pub fn route(yard: Yard, swap: Swap, block: Block) -> Route {
  Route { from: yard.lot_of(block), to: yard.after(swap).lot_of(block) }
}

// How many sixths of the roundabout the block goes round.
pub fn Route.sixths(self) -> Int { (@to - @from).floor_mod(lot_count) }

// How many legs the block waits on its lot, both before it sets off and after it arrives.
pub fn Route.waiting_legs(self) -> Int { max(0, 3 - @sixths()) }

pub fn Route.leg_count(self) -> Int { @sixths() + 2 + 2 * @waiting_legs() }

// Where the block is as a leg begins.
pub fn Route.waypoint(self, leg: Int) -> Spot {
  step = leg - @waiting_legs()
  if step <= 0 or @from == @to { return lot_spot(@from) }
  if step > @sixths() + 1 { return lot_spot(@to) }
  roundabout_stop((@from + step - 1) % lot_count)
}

pub fn Route.position(self, tick: Size) -> Position {
  leg = tick / ticks_per_leg
  between(@waypoint(leg), @waypoint(leg + 1), tick % ticks_per_leg)
}

pub fn between(start: Spot, end: Spot, ticks: Int) -> Position {
  Position {
    x: Int(start.x) * (ticks_per_leg - ticks) + Int(end.x) * ticks,
    z: Int(start.z) * (ticks_per_leg - ticks) + Int(end.z) * ticks,
  }
}

// A walker hesitates and then darts at each step. This is the tick that it has got to, when a
// steady walker would be at `tick`.
pub fn sneaking(tick: Size) -> Size {
  (phase, half) = (tick % ticks_per_step, ticks_per_step / 2)
  if phase < half { tick - sway(phase) } else { tick + sway(phase - half) }
}

// Half a sine wave, in whole ticks so that a proof can follow it.
table sway(phase: Int) -> Int {
  0                => 0
  1..=2 or 23..=24 => 1
  3 or 22          => 2
  4 or 21          => 3
  5..=6 or 19..=20 => 4
  7..=9 or 16..=18 => 5
  else             => 6
}
