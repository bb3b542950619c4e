// Gerald, wherever he has come down.
import ../figures/creatures { gerald }
import ../figures/neighbors { cup }
import ../figures/props { burst, quaver }
import ../marker/colors { Color, brown, crimson, navy, orange, sky, white, yellow }
import ../marker/sketch { Sketch }
import ../marker/wobble { Xy }
import ../picture/easing { cycle, ease, pop, ramp }
import ../rules/cast { Resident }

pub fn draw(edit sketch: Sketch, receiver: Resident, spot: Xy, since: F64) {
  match receiver {
    :grump => staring_back(edit sketch, since)
    :trombonist => in_the_bell(edit sketch, spot, since)
    :nurse => as_a_patient(edit sketch, since)
    else => as_a_shipmate(edit sketch, spot, since)
  }
}

// Stands him on his tail in a cup.
fn in_a_cup(edit sketch: Sketch, color: Color, height: F64, lean: F64) {
  sill = sketch.surface
  sketch.surface = sill.moved(60, height).turned(1.57 + lean).scaled(1.15, -1.15)
  gerald(edit sketch)
  sketch.surface = sill
  cup(edit sketch, color)
}

fn staring_back(edit sketch: Sketch, since: F64) {
  burst(edit sketch, (60, 36), 4, brown, since)
  height = 38.0 + 6.0 * ease(since, 0.3, 1)
  in_a_cup(edit sketch, white, height, 0)
  for x in [64.0, 54.0] {
    sketch.oval(x, height + 6.0, 5.5, 6.5, white, width: 1.8)
    sketch.dot(x - 2.0, height + 6.0, 2)
  }
}

fn in_the_bell(edit sketch: Sketch, spot: Xy, since: F64) {
  for i in 0..4 {
    along = cycle(since * 0.6, i, 4) * ramp(since, 0, 0.6)
    quaver(edit sketch, 84.0 + 56.0 * along, 54.0 + 62.0 * along * along, orange)
  }

  sketch.surface = sketch.surface.moved(spot.0, spot.1).turned(0.95 + 0.25 * (since * 14.0).sin())
  sketch.shape([(10, 0), (24, 10), (23, -10)], orange, width: 2.2)
  sketch.blob([(-2, 10), (7, 8), (14, 0), (7, -8), (-2, -10), (-4, 0)], orange, width: 2.2)
}

fn as_a_patient(edit sketch: Sketch, since: F64) {
  in_a_cup(edit sketch, yellow, 41, -0.35 + 0.08 * (since * 26.0).sin())
  length = 40.0 * pop(since, 0.3, 0.7)
  if length <= 0.0 { return }
  sketch.surface = sketch.surface.moved(66, 53).turned(0.25)
  sketch.tube([(0, 0), (length, 0)], white, 4.5)
  sketch.line([(0, 0), (length * ramp(since, 0.6, 1.2), 0)], color: crimson, width: 2.6)

  // The thermometer isn't long enough.
  bulge = pop(since, 1, 1.4) * (6.0 + (since * 14.0).sin())
  if bulge > 0.0 {
    sketch.oval(length + 3.0, 0, bulge, bulge, crimson, width: 2)
  }
}

fn as_a_shipmate(edit sketch: Sketch, spot: Xy, since: F64) {
  burst(edit sketch, (spot.0, spot.1 - 4.0), 4, sky, since)
  sketch.surface =
    sketch.surface.moved(spot.0, spot.1 + 2.0 * (since * 4.0).sin()).scaled(-1.15, 1.15)
  gerald(edit sketch)
  size = pop(since, 0.6, 1)
  if size <= 0.0 { return }
  sketch.surface = sketch.surface.moved(2, 8).scaled(size, size)
  sketch.shape([(-7, 0), (7, 0), (10, 8), (-10, 8)], white, width: 2)
  sketch.line([(-7, 0), (7, 0)], color: navy, width: 3)
  sketch.dot(0, 10, 2.6, color: crimson)
}
