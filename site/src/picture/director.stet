// Where the camera goes when nobody is holding it.
import math { pi }
import ../rules/cast { Favor, Resident }
import ../rules/episodes { Episode, episodes }
import ../rules/play { Play }
import ../rules/timetable
import ../rules/yard { Yard }
import ./camera { Camera }
import ./ground { lot_angle }
import ./stance { sill_height }

const lot_spacing = pi / 3.0

// A close view of the alley that a resident looks out on.
fn alley_shot(resident: Resident, yard: Yard) -> Camera {
  Camera {
    turn: lot_angle(yard.lot_of(resident.home)) + F64(resident.side.step) * lot_spacing / 2.0,
    tilt: 0.42,
    closeness: 1,
    aim: sill_height(resident.floor) + 38.0,
  }
}

pub fn close_shot(favor: Favor, yard: Yard) -> Camera { alley_shot(favor.sender, yard) }

// The close view in which an episode lands.
pub fn landing_shot(episode: Episode, yard: Yard) -> Camera {
  match episode {
    :favor(delivery) => close_shot(delivery.favor, yard)
    :knock_on(flight) => alley_shot(flight.receiver(), yard)
  }
}

pub fn shot(play: Play, now: Camera) -> Camera {
  ms = play.morning_ms else return night_shot(now)
  if play.current_episode() is some(episode) { return landing_shot(episode, play.yard) }
  all = episodes(play.yard)
  nearest = all[if ms < timetable.turns_end_ms(play.yard) { 0 } else { all.size - 1 }]
  Camera { turn: landing_shot(nearest, play.yard).turn - 0.3 }
}

// From higher up, and nearly square to a block, no block hides another's face.
fn night_shot(now: Camera) -> Camera {
  Camera { turn: ((now.turn - 0.16) / lot_spacing).round() * lot_spacing + 0.16, tilt: 0.64 }
}

test "the camera goes to the side that a favor is sent from" {
  expect close_shot(:coffee, Yard()).turn.to_degrees().is_near(30, 0.001)
  expect close_shot(:kiss, Yard()).turn.to_degrees().is_near(90, 0.001)
}
