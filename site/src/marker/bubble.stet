// Speech bubbles. Each one's tail points at the origin of the sketch's surface.
import ./colors { white }
import ./letters
import ./sketch { Sketch, ring }
import ./wobble { Xy }

const text_height = 12.0
const half_height = 21.0

fn half_width(text: Str) -> F64 {
  letters.lettering(text).width * text_height / letters.letter_height / 2.0 * 1.1 + 13.0
}

pub fn say(edit sketch: Sketch, text: Str, size: F64) {
  draw(edit sketch, text, size, (-4, 36), [(-2, 15), (0, 1), (-14, 16)])
}

// This one is further along x than its tail, and `rise` higher. It swells from its own middle.
pub fn say_aside(edit sketch: Sketch, text: Str, size: F64, rise: F64) {
  half = half_width(text)
  tip = (-half * 0.8 - 16.0, -rise)
  toward_tip = 1.0.copysign(-rise)
  sketch.surface = sketch.surface.moved(-tip.0, -tip.1)
  draw(edit sketch, text, size, (0, 0), [
    (-half * 0.88, 9.0 * toward_tip),
    tip,
    (-half * 0.6, 16.5 * toward_tip),
  ])
}

fn draw(edit sketch: Sketch, text: Str, size: F64, middle: Xy, tail: [Xy]) {
  (scale, darkness) = (sketch.scale, sketch.darkness)
  sketch.surface = sketch.surface.scaled(size, size)
  sketch.scale *= size
  sketch.darkness = 0.0
  sketch.blob(ring(middle.0, middle.1, half_width(text), half_height, 12), white)
  sketch.shape(tail + [middle], white, width: 0)
  sketch.line(tail)
  letters.write(edit sketch, text, middle.0, middle.1, text_height)
  sketch.scale = scale
  sketch.darkness = darkness
}
