// The soap bubble, and whatever it has swallowed.
import ../figures/fixtures { statue }
import ../figures/neighbors { cup }
import ../figures/props { bubble_radius, burst, soap_bubble }
import ../marker/colors { brown, orange, sky, white, yellow }
import ../marker/sketch { Sketch }
import ../marker/wobble { Xy }
import ../picture/easing { blend, cycle, ease, pop }
import ../rules/cast { Resident }

pub fn draw(edit sketch: Sketch, receiver: Resident, spot: Xy, since: F64) {
  match receiver {
    :bust => in_orbit(edit sketch, spot, since)
    :grump => to_go(edit sketch, spot, since)
    :captain => as_a_helmet(edit sketch, since)
    else => as_a_bath(edit sketch, since)
  }
}

fn in_orbit(edit sketch: Sketch, spot: Xy, since: F64) {
  (gulp, drift) = (ease(since, 0, 0.3), ease(since, 0.2, 1.2))
  (x, y) = (spot.0 + 26.0 * drift, spot.1 + drift * (4.0 * (since * 2.0).sin() - 20.0))
  soap_bubble(edit sketch, (x, y), bubble_radius + 4.0 * gulp, since)
  sketch.surface =
    sketch.surface.moved(blend(22, x, gulp), blend(38, y, gulp)).turned(-0.7 * since).moved(0, -35)
  statue(edit sketch, :startled)
}

fn to_go(edit sketch: Sketch, spot: Xy, since: F64) {
  drift = ease(since, 0.2, 1.1)
  (x, y) = (spot.0 + 36.0 * drift, spot.1 + 5.0 * drift * (since * 2.0).sin())
  soap_bubble(edit sketch, (x, y), bubble_radius - 8.0 * drift, since)
  sketch.surface = sketch.surface.moved(blend(57, x, ease(since, 0, 0.4)), y - 5.0)
    .turned(0.3 * drift * (since * 3.0).sin())
    .moved(-57, -25)
  sketch.curve([(47, 31), (40, 29), (41, 22), (49, 20)])
  cup(edit sketch, white)
  sketch.line([(50, 32), (64, 32)], color: brown, width: 4)
}

// The captain draws the bubble behind himself, and this is what's in front of him.
fn as_a_helmet(edit sketch: Sketch, since: F64) {
  for i in 0..3 {
    along = cycle(since * 0.7, i, 3)
    sketch.oval(56.0 + 4.0 * (along * 3.0).sin(), 42.0 + 30.0 * along, 3, 3, white, width: 1.4)
  }
}

fn as_a_bath(edit sketch: Sketch, since: F64) {
  burst(edit sketch, (56, 44), 6, sky, since * 1.5)
  for i, (x, y) in [
    (2.0, 38.0), (52.0, 32.0), (10.0, 48.0), (46.0, 46.0), (22.0, 52.0), (35.0, 52.0),
  ] {
    size = 9.5 * pop(since, 0.05 * F64(i) - 0.1, 0.05 * F64(i) + 0.3)
    if size > 0.0 { sketch.oval(x, y, size, size * 0.85, white, width: 1.8) }
  }

  size = pop(since, 0.6, 1)
  if size <= 0.0 { return }
  sketch.surface =
    sketch.surface.moved(34, 58).turned(0.15 * (since * 3.0).sin()).scaled(size, size)
  rubber_duck(edit sketch)
}

fn rubber_duck(edit sketch: Sketch) {
  sketch.blob([(-13, 11), (-8, 0), (8, 0), (11, 8), (-2, 8)], yellow, width: 2)
  sketch.shape([(11, 16), (20, 13), (11, 11)], orange, width: 1.6)
  sketch.oval(7, 14, 6, 6, yellow, width: 2)
  sketch.dot(8, 15, 1.3)
}
