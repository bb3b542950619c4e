// Things that are drawn both as a knock-on builds up and after it has flown.
import math { tau }
import ../marker/colors { Color, crimson, lamplight, navy, pink, plum, sky, slate, white, yellow }
import ../marker/sketch { Sketch, ring }
import ../marker/wobble { Xy }
import ../picture/easing { cycle, hump }

// Part of an ellipse, between two angles.
pub fn arc(middle: Xy, wide: F64, high: F64, from: F64, to: F64) -> List<Xy> {
  List.filled_by(6, i => {
    angle = from + (to - from) * F64(i) / 5.0
    (middle.0 + wide * angle.cos(), middle.1 + high * angle.sin())
  })
}

pub const bubble_radius = 44.0

pub fn soap_bubble(edit sketch: Sketch, middle: Xy, radius: F64, seconds: F64) {
  wobble = 0.05 * radius * (seconds * 4.0).sin()
  (wide, high) = (radius + wobble, radius - wobble)
  film = ring(middle.0, middle.1, wide, high, 16)
  sketch.blob(film, sky.mixed(white, 0.45), width: 2)
  for (from, to, color) in [
    (0.6, 1.5, white),
    (2.2, 3.1, sky),
    (3.3, 4.3, pink),
    (4.5, 5.0, yellow),
  ] {
    sketch.curve(arc(middle, wide * 0.82, high * 0.82, from, to), color: color, width: radius / 9.0)
  }
}

pub const waltz_radius = 36.0

// A stave that chases its own tail, with notes dancing round it.
pub fn waltz(edit sketch: Sketch, middle: Xy, radius: F64, seconds: F64) {
  turn = seconds * 2.0
  sketch.blob(
    ring(middle.0, middle.1, radius, radius * 0.85, 12),
    lamplight.mixed(white, 0.5),
    width: 0,
  )
  for share in [0.6, 0.8, 1.0] {
    sketch.curve(arc(middle, radius * share, radius * share * 0.8, turn, turn + 5.2), color: plum)
  }

  page = sketch.surface
  for i, color in [crimson, yellow, navy, crimson, yellow, navy] {
    (angle, size) = (turn + tau * F64(i) / 6.0, radius / waltz_radius)
    sketch.surface = page.moved(
      middle.0 + radius * 0.85 * angle.cos(),
      middle.1 + radius * 0.65 * angle.sin(),
    ).scaled(size, size)
    quaver(edit sketch, 0, -3, color)
  }

  sketch.surface = page
}

pub fn quaver(edit sketch: Sketch, x: F64, y: F64, color: Color) {
  sketch.line([(x + 5.0, y), (x + 5.0, y + 18.0), (x + 12.0, y + 12.0)])
  sketch.oval(x, y, 5.5, 4.5, color, width: 2)
}

pub fn star(edit sketch: Sketch, x: F64, y: F64, size: F64) {
  (tips, roots) = (ring(x, y, size, size, 10), ring(x, y, size / 2.0, size / 2.0, 10))
  sketch.shape(
    List.filled_by(10, i => if i % 2 == 0 { tips[i] } else { roots[i] }),
    yellow,
    width: 1.4,
  )
}

// Smoke that rises from a spot.
pub fn fumes(edit sketch: Sketch, from: Xy, drift: Xy, size: F64, seconds: F64) {
  for i in 0..3 {
    along = cycle(seconds * 0.7, i, 3)
    puff = size * hump(along, -0.2, 1)
    sketch.oval(
      from.0 + drift.0 * along,
      from.1 + drift.1 * along,
      puff,
      puff * 0.8,
      slate,
      width: 1.8,
    )
  }
}

// Drops, puffs or feathers that fly out from a spot, and are gone in a second.
pub fn burst(edit sketch: Sketch, middle: Xy, size: F64, color: Color, since: F64) {
  if not (0.0 < since < 1.0) { return }
  (reach, drop) = (40.0 * since.sqrt(), size * hump(since, -0.5, 1))
  for (x, y) in arc(middle, reach, reach, 0.1, 3.04) {
    sketch.oval(x, y, drop, drop, color, width: 1.6)
  }
}
