// The waltz, which goes on playing beside whoever it has reached.
import ../figures/props { waltz, waltz_radius }
import ../marker/colors { crimson, green, ink }
import ../marker/sketch { Sketch }
import ../marker/wobble { Xy }
import ../picture/easing { blend, cycle, ease, pop }
import ../rules/cast { Resident }

pub fn draw(edit sketch: Sketch, receiver: Resident, spot: Xy, since: F64) {
  room = ease(since, 0, 0.6)
  waltz(
    edit sketch,
    (blend(spot.0, 116, room), blend(spot.1, 44, room)),
    blend(waltz_radius, 24, room),
    since,
  )
  if receiver == :cactus { dressed_for_the_ball(edit sketch, since) }
}

fn dressed_for_the_ball(edit sketch: Sketch, since: F64) {
  // It sheds a spine at every step.
  for i in 0..4 {
    (x, rise) = (38.0 + 50.0 * cycle(since * 0.9, i, 4), 0.25 * F64(i))
    sketch.line(
      [(x, 52.0 + rise * (x - 38.0)), (x + 9.0, 52.0 + rise * (x - 29.0))],
      color: green * 0.6,
      width: 1.8,
    )
  }

  size = pop(since, 0.2, 0.6)
  if size <= 0.0 { return }
  sketch.surface = sketch.surface.moved(24, 30).scaled(size, size)
  sketch.shape([(-11, 6), (11, -6), (11, 6), (-11, -6)], ink, width: 2)
  sketch.line([(41, 10), (46, 22)], color: green * 0.6)
  sketch.oval(47, 26, 6, 6, crimson, width: 2)
}
