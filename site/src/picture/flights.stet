// Flies each knock-on along its course, and leaves it with its receiver.
import ../figures/spots { flyer_landing, flyer_launch }
import ../flyers/flyer
import ../marker/sketch { Sketch }
import ../marker/surface { Point, Surface }
import ../rules/knock_ons { Flight, KnockOn }
import ./camera { Place }
import ./course { Course, progress }
import ./easing { ease }
import ./morning { Morning }
import ./stance { Wall }

// The knock-ons that are in the air, or have landed.
pub fn launched(morning: Morning) -> List<Flight> {
  KnockOn.all
    .filter(it => morning.since_launch(it) >= 0.0)
    .filter_map(it => it.flight(morning.yard))
}

// A flyer is sorted with the alley that it's in, or the roof that it's over. Out in the street,
// it's in front of its block just when the street wall can be seen.
pub fn layer_place(morning: Morning, flight: Flight) -> Place {
  (knock_on, stance) = (flight.knock_on, morning.home(flight.knock_on.source))
  place = Course(morning.yard, flight).at(progress(morning.yard, knock_on, morning.ms))
  offset = (place - stance.middle).turned(-stance.heading)
  beside = if offset.x.abs() > Wall.street.half_width {
    morning.corner(stance.block, if offset.x < 0.0 { :left } else { :right })
  } else {
    stance.middle
  }

  if offset.z > Wall.left.half_width { beside + stance.middle * 0.5 } else { beside }
}

// Figures face the viewer, so each end of a course is bent to meet its figure as that's drawn.
fn point_along(morning: Morning, flight: Flight, along: F64) -> Point {
  (knock_on, receiver, path) = (flight.knock_on, flight.receiver(), Course(morning.yard, flight))
  (from, to) = (flyer_launch(knock_on), flyer_landing(knock_on, receiver))
  first_bend = morning.sill(knock_on.source).at(from.0, from.1) - morning.lens.project(path.from)
  last_bend = morning.sill(receiver).at(to.0, to.1) - morning.lens.project(path.to)
  morning.lens.project(path.at(along))
    + first_bend * ease(along, 0.3, 0)
    + last_bend * ease(along, 0.7, 1)
}

pub fn draw(edit sketch: Sketch, morning: Morning, flight: Flight) {
  if morning.emergence(flight.receiver()) < 0.2 { return }
  (sill, along) =
    (morning.pose(flight.receiver()), progress(morning.yard, flight.knock_on, morning.ms))
  sketch.begin(sill, 260 + Int(flight.knock_on))
  if along == 1.0 {
    return flyer.draw_landed(edit sketch, flight, morning.since_landing(:knock_on(flight)))
  }

  sketch.surface = Surface { ..sill, origin: point_along(morning, flight, along) }
  for lag in [0.06, 0.09, 0.12, 0.15, 0.18].filter(it => it < along < 1.0) {
    (x, y) = sketch.surface.locate(point_along(morning, flight, along - lag))
    sketch.dot(x, y, 6.0 - 22.0 * lag, color: flyer.wake_color(flight.knock_on))
  }

  (behind, below) = sketch.surface.locate(point_along(morning, flight, along - 0.01))
  flyer.draw_flying(edit sketch, flight, along, (-below).atan2(-behind), morning.seconds())
}
