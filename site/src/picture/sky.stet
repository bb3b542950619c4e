// The sky, with its sun, moon, clouds and stars.
import math { tau }
import ../marker/colors { lamplight, midnight, navy, orange, paper, pink, sky, white, yellow }
import ../marker/sketch { Sketch, ring }
import ../marker/surface { Point, upright }
import ../marker/wobble { Hand }
import ./camera { Lens }
import ./easing { hump }

pub fn draw(edit sketch: Sketch, lens: Lens, darkness: F64, seconds: F64) {
  // The sky is too far off to grow in a close view.
  sketch.scale = min(lens.size.x, lens.size.y) / 720.0
  wash(edit sketch, lens.size, darkness)
  if darkness > 0.5 { stars(edit sketch, lens, 2.0 * darkness - 1.0, seconds) }
  sun(edit sketch, darkness, seconds)
  moon(edit sketch, lens.size, darkness)
  sketch.darkness = 1.6 * darkness
  sketch.haze = 0.6 * lens.camera.closeness * (1.0 - darkness)
  for index in 0..3 { cloud(edit sketch, lens, index, seconds) }
}

fn wash(edit sketch: Sketch, size: Point, darkness: F64) {
  blush = 0.45 * hump(darkness, 0, 0.9)
  (x, y) = (size.x / sketch.scale / 2.0 + 40.0, size.y / sketch.scale / 2.0 + 40.0)
  sketch.begin(upright(size / 2.0, sketch.scale), 1, is_steady: true)
  sketch.box(-x, -y, x, y, paper.mixed(midnight, darkness).mixed(orange, blush), width: 0)
  color = sky.mixed(paper, 0.4).mixed(navy, darkness).mixed(pink, blush)
  sketch.scribble(ring(0, 0.2 * y, 1.02 * x, 0.8 * y, 14), color, 20)
}

fn stars(edit sketch: Sketch, lens: Lens, brightness: F64, seconds: F64) {
  var scatter = Hand(4)
  for index in 0..30 {
    x = (scatter.shake(0.5) + lens.camera.turn / tau).floor_mod(1.0) * lens.size.x
    y = (0.42 + scatter.shake(0.4)) * lens.size.y
    size = brightness * (1.0 + 0.35 * (seconds * 1.5 + F64(index)).sin())
    sketch.begin(upright(Point { x, y }, sketch.scale * size), index)
    sketch.line(
      [(0, 6), (3.5, -5), (-6, 2), (6, 2), (-3.5, -5), (0, 6)],
      color: lamplight,
      width: 2.2 * size,
    )
  }
}

// The sun and the moon are let down from the top of the picture in turn.
fn sun(edit sketch: Sketch, darkness: F64, seconds: F64) {
  face = upright(Point { x: 90.0, y: 90.0 - 200.0 * darkness } * sketch.scale, sketch.scale)
  for ray in 0..11 {
    sketch.begin(face.turned(F64(ray) * tau / 11.0 + seconds * 0.1), ray)
    sketch.line([(52, 0), (70, 0)], color: orange, width: 6)
  }

  sketch.begin(face, 2)
  sketch.color_in(ring(0, 0, 41, 41, 16), yellow, width: 4.5)
  for x in [-15.0, 15.0] {
    sketch.curve([(x - 8.0, 8), (x, 2), (x + 8.0, 8)], width: 3.5)
  }

  sketch.oval(0, -17, 6, 6.0 + 3.0 * seconds.sin(), pink, width: 3.5)
}

fn moon(edit sketch: Sketch, size: Point, darkness: F64) {
  corner = Point { x: -85.0, y: 200.0 * darkness - 115.0 } * sketch.scale
  sketch.begin(upright(Point { x: size.x } + corner, sketch.scale), 3)
  sketch.blob(
    [
      (-22, 46), (20, 38), (40, 0), (18, -40), (-34, -38), (-32, -35), (-2, -20), (2, -6), (-7, 0),
      (3, 10), (-2, 28), (-21, 43),
    ],
    lamplight,
    width: 4.5,
  )
  sketch.curve([(12, 14), (18, 9), (25, 13)], width: 3.5)
  sketch.curve([(2, -17), (10, -18), (16, -13)], width: 3.5)
}

fn cloud(edit sketch: Sketch, lens: Lens, index: Int, seconds: F64) {
  along = easing.cycle(0.27 + lens.camera.turn / tau + seconds / 240.0, index, 3)
  at = Point { x: (along * 1.4 - 0.2) * lens.size.x, y: (0.1 + 0.09 * F64(index)) * lens.size.y }
  sketch.begin(upright(at, sketch.scale), index)
  sketch.blob(
    [
      (-58, -12), (-60, 8), (-38, 14), (-36, 15), (-22, 34), (4, 28), (8, 22), (30, 27), (42, 12),
      (44, 9), (62, 2), (56, -14), (0, -16),
    ],
    white,
    width: 3.5,
  )
}
