// Where the camera goes when nobody is holding it.
import math { pi }
import ../rules/cast { Favor, Resident }
import ../rules/episodes { Episode, episodes }
import ../rules/knock_ons { Flight }
import ../rules/play { Play }
import ../rules/timetable
import ../rules/yard { Yard }
import ./camera { Camera }
import ./course { Course, progress }
import ./easing { blend, hump }
import ./ground { lot_angle }
import ./stance { sill_height }

const lot_spacing = pi / 3.0

// The camera swings after its shot, and is about this far behind it.
const lag_ms = 330

// How much of the way to its shot the camera goes in some time.
pub fn swing(ms: Size, cuts: Bool) -> F64 {
  if cuts { 1.0 } else { 1.0 - (-F64(ms) / F64(lag_ms)).exp() }
}

// A close view of the alley that a resident looks out on.
fn alley_shot(resident: Resident, yard: Yard) -> Camera {
  Camera {
    turn: lot_angle(yard.lot_of(resident.home)) + F64(resident.side.step) * lot_spacing / 2.0,
    tilt: 0.42,
    closeness: 1,
    aim: sill_height(resident.floor) + 38.0,
  }
}

pub fn close_shot(favor: Favor, yard: Yard) -> Camera { alley_shot(favor.sender, yard) }

// The close view in which an episode lands.
pub fn landing_shot(episode: Episode, yard: Yard) -> Camera {
  match episode {
    :favor(delivery) => close_shot(delivery.favor, yard)
    :knock_on(flight) => alley_shot(flight.receiver(), yard)
  }
}

// The camera goes from one alley to the next with a knock-on, and draws back and down on the way.
pub fn flight_shot(flight: Flight, yard: Yard, ms: Size, cuts: Bool) -> Camera {
  var along = progress(yard, flight.knock_on, ms + lag_ms)

  // One still shot then has the whole flight.
  if cuts and along < 1.0 {
    along = if progress(yard, flight.knock_on, ms) == 0.0 { 0.0 } else { 0.5 }
  }

  between =
    close_shot(flight.knock_on.favor, yard).toward(alley_shot(flight.receiver(), yard), along)
  away = hump(along, 0, 1)
  Camera {
    ..between,
    tilt: blend(between.tilt, 0.22, away),
    closeness: 1.0 - 0.42 * away,
    aim: blend(between.aim, Course(yard, flight).at(0.5).y - 70.0, away),
  }
}

pub fn shot(play: Play, now: Camera, cuts: Bool) -> Camera {
  ms = play.morning_ms else return night_shot(now)
  match play.current_episode() {
    some(:favor(delivery)) => return close_shot(delivery.favor, play.yard)
    some(:knock_on(flight)) => return flight_shot(flight, play.yard, ms, cuts)
    none => {}
  }

  all = episodes(play.yard)
  nearest = all[if ms < timetable.turns_end_ms(play.yard) { 0 } else { all.size - 1 }]
  Camera { turn: landing_shot(nearest, play.yard).turn - 0.3 }
}

// From higher up, and nearly square to a block, no block hides another's face.
fn night_shot(now: Camera) -> Camera {
  Camera { turn: ((now.turn - 0.16) / lot_spacing).round() * lot_spacing + 0.16, tilt: 0.64 }
}

test "the camera goes to the side that a favor is sent from" {
  expect close_shot(:coffee, Yard()).turn.to_degrees().is_near(30, 0.001)
  expect close_shot(:kiss, Yard()).turn.to_degrees().is_near(90, 0.001)
}
