// Small curves for animation.
import math { pi }

pub fn blend(from: F64, to: F64, share: F64) -> F64 { from + (to - from) * share }

// Rises steadily from 0 at `start` to 1 at `end`.
pub fn ramp(time: F64, start: F64, end: F64) -> F64 { ((time - start) / (end - start)).clamp(0, 1) }

// The same, but it starts and stops gently.
pub fn ease(time: F64, start: F64, end: F64) -> F64 {
  share = ramp(time, start, end)
  share * share * (3.0 - 2.0 * share)
}

// The same, but it overshoots and springs back.
pub fn pop(time: F64, start: F64, end: F64) -> F64 {
  left = ramp(time, start, end) - 1.0
  1.0 + left * left * (3.0 * left + 2.0)
}

// Rises from 0 to 1 and falls again.
pub fn hump(time: F64, start: F64, end: F64) -> F64 { (pi * ramp(time, start, end)).sin() }

// How far one of `count` evenly spaced things, such as puffs of smoke, is through its cycle.
pub fn cycle(time: F64, index: Int, count: Int) -> F64 {
  (time + F64(index) / F64(count)).floor_mod(1.0)
}

// The turn from one angle to another, by the shorter way round.
pub fn turn_between(from: F64, to: F64) -> F64 { (to - from + pi).floor_mod(2.0 * pi) - pi }

expect pop(0, 1, 2) == 0.0 and pop(1.7, 1, 2) > 1.0 and pop(3, 1, 2) == 1.0
expect turn_between(0.1, 2.0 * pi - 0.1).is_near(-0.2, 0.0001)
