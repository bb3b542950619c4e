import ./colors { white }
import ./letters
import ./sketch { Sketch, ring }

const text_height = 12.0

// A speech bubble, whose tail points at the origin of the sketch's surface.
pub fn say(edit sketch: Sketch, text: Str, size: F64) {
  half = letters.lettering(text).width * text_height / letters.letter_height / 2.0
  (scale, darkness) = (sketch.scale, sketch.darkness)
  sketch.surface = sketch.surface.scaled(size, size)
  sketch.scale *= size
  sketch.darkness = 0.0
  sketch.blob(ring(-4, 36, half * 1.1 + 13.0, 21, 12), white)
  sketch.shape([(-2, 20), (0, 1), (-18, 20)], white, width: 0)
  sketch.line([(-2, 15), (0, 1), (-14, 16)])
  letters.write(edit sketch, text, -4, 36, text_height)
  sketch.scale = scale
  sketch.darkness = darkness
}
