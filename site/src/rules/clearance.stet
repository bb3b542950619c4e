// The proof that blocks never pass through each other. Nothing here runs on the page.
import ./walk { Position, Route, Spot, between, block_radius, lot_spot, route, ticks_per_leg }
import ./yard { Block, Swap, Yard }

pub spec fn are_clear(a: Position, b: Position) -> Bool {
  least = 2 * block_radius * ticks_per_leg
  (a.x - b.x) * (a.x - b.x) + (a.z - b.z) * (a.z - b.z) >= least * least
}

// If a straight fence fits between two blocks at both ends of a leg, facing the same way, then it
// fits between them all along it.
pub proof fn blocks_never_touch(yard: Yard, swap: Swap, one: Block, other: Block, tick: Size) {
  require one != other
  claim are_clear(route(yard, swap, one).position(tick), route(yard, swap, other).position(tick))

  (a, b) = (route(yard, swap, one), route(yard, swap, other))
  leg = tick / ticks_per_leg
  every_leg_has_a_fence(a, b, leg)
  fence_keeps_clear(
    a.waypoint(leg),
    a.waypoint(leg + 1),
    b.waypoint(leg),
    b.waypoint(leg + 1),
    tick % ticks_per_leg,
  )
}

pub proof fn walks_go_from_lot_to_lot(path: Route) {
  claim path.position(0) == between(lot_spot(path.from), lot_spot(path.from), 0)
  claim path.position(path.leg_count() * ticks_per_leg)
    == between(lot_spot(path.to), lot_spot(path.to), 0)
  claim path.leg_count() == Route { from: path.to, to: path.from }.leg_count()
}

// An octagon round all that a walker can reach in so many ticks. A circle would need square roots.
pub spec fn is_within_ticks(a: Position, b: Position, ticks: Int) -> Bool {
  (x, z) = ((a.x - b.x).abs(), (a.z - b.z).abs())
  x <= 220 * ticks and z <= 220 * ticks and x + z <= 300 * ticks
}

// A block could otherwise get past another by jumping between two ticks.
pub proof fn blocks_never_jump(path: Route, tick: Size) {
  require tick > 0
  claim is_within_ticks(path.position(tick - 1), path.position(tick), 1)
}

// The ways that a fence can face, which are the hours of a clock, in thousandths.
table Facing | x: Int | z: Int {
  twelve     | 0      | 1000
  one        | 500    | 866
  two        | 866    | 500
  three      | 1000   | 0
  four       | 866    | -500
  five       | 500    | -866
  six        | 0      | -1000
  seven      | -500   | -866
  eight      | -866   | -500
  nine       | -1000  | 0
  ten        | -866   | 500
  eleven     | -500   | 866
}

spec fn gap(a: Spot, b: Spot, facing: Facing) -> Int {
  (a.x - b.x) * facing.x + (a.z - b.z) * facing.z
}

spec fn has_fence(a: Spot, a_end: Spot, b: Spot, b_end: Spot) -> Bool {
  any facing: Facing {
    gap(a, b, facing) >= 2000 * block_radius and gap(a_end, b_end, facing) >= 2000 * block_radius
  }
}

proof fn every_leg_has_a_fence(a: Route, b: Route, leg: Size) {
  require a.from != b.from and a.to != b.to
  require a.from == a.to or b.from == b.to or (a.from == b.to and a.to == b.from)
  claim has_fence(a.waypoint(leg), a.waypoint(leg + 1), b.waypoint(leg), b.waypoint(leg + 1))
}

proof fn fence_keeps_clear(a: Spot, a_end: Spot, b: Spot, b_end: Spot, ticks: Int) {
  require 0 <= ticks < ticks_per_leg and has_fence(a, a_end, b, b_end)
  claim are_clear(between(a, a_end, ticks), between(b, b_end, ticks))

  (here, there) = (between(a, a_end, ticks), between(b, b_end, ticks))
  (x, z) = (here.x - there.x, here.z - there.z)
  prove every facing: Facing {
    if gap(a, b, facing) >= 2000 * block_radius
        and gap(a_end, b_end, facing) >= 2000 * block_radius {
      are_clear(here, there)
    }
  } by {
    prove x * facing.x + z * facing.z
      == gap(a, b, facing) * (ticks_per_leg - ticks) + gap(a_end, b_end, facing) * ticks

    gap_is_at_most_distance(x, z, facing)
  }
}

proof fn gap_is_at_most_distance(x: Int, z: Int, facing: Facing) {
  spec least = 2 * block_radius * ticks_per_leg
  claim if x * facing.x + z * facing.z >= 1000 * least { x * x + z * z >= least * least }

  // This is Pythagoras, with the fence as one of the axes.
  (along, across) = (x * facing.x + z * facing.z, x * facing.z - z * facing.x)
  prove along * along + across * across <= 1_000_000 * (x * x + z * z)
  prove across * across >= 0
}
