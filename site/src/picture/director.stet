// Where the camera goes when nobody is holding it.
import math { pi }
import ../rules/cast { Favor }
import ../rules/play { Play }
import ../rules/timetable
import ../rules/yard { Yard }
import ./camera { Camera }
import ./ground { lot_angle }
import ./stance { sill_height }

const lot_spacing = pi / 3.0

// A close view of the alley that a favor crosses.
pub fn close_shot(favor: Favor, yard: Yard) -> Camera {
  sender = favor.sender
  Camera {
    turn: lot_angle(yard.lot_of(sender.home)) + F64(sender.side.step) * lot_spacing / 2.0,
    tilt: 0.42,
    closeness: 1,
    aim: sill_height(sender.floor) + 38.0,
  }
}

pub fn shot(play: Play, now: Camera) -> Camera {
  ms = play.morning_ms else return night_shot(now)
  if play.current_favor() is some(favor) { return close_shot(favor, play.yard) }
  next = if ms < timetable.favors_end_ms { Favor.coffee } else { Favor.hat }
  Camera { turn: close_shot(next, play.yard).turn - 0.3 }
}

// From higher up, and nearly square to a block, no block hides another's face.
fn night_shot(now: Camera) -> Camera {
  Camera { turn: ((now.turn - 0.16) / lot_spacing).round() * lot_spacing + 0.16, tilt: 0.64 }
}

test "the camera goes to the side that a favor is sent from" {
  expect close_shot(:coffee, Yard()).turn.to_degrees().is_near(30, 0.001)
  expect close_shot(:kiss, Yard()).turn.to_degrees().is_near(90, 0.001)
}
