// Capital letters, as strokes of the marker, so that the page needs no font.
import ./colors { Color, ink }
import ./sketch { Sketch }
import ./wobble { Hand, Xy }

pub const letter_height = 8.0

// Each word is a stroke, and each pair of digits in it is an x and a y. A ~ makes it a curve.
table glyph(letter: Char) -> Str {
  'A'  => "003860 1353"
  'B'  => "0008 ~08385614 ~14535100"
  'C'  => "~573816033051"
  'D'  => "0008 ~0847543100"
  'E'  => "58080050 0444"
  'F'  => "580800 0444"
  'G'  => "~5738160220416364 3464"
  'H'  => "0008 5058 0454"
  'I'  => "0008"
  'J'  => "~4843301002"
  'K'  => "0008 5803 1450"
  'L'  => "080050"
  'M'  => "0018447880"
  'N'  => "00085058"
  'O'  => "~38160330625728"
  'P'  => "0008 ~0838563403"
  'Q'  => "~38160330625728 3360"
  'R'  => "0008 ~0838563404 2450"
  'S'  => "~57280634523001"
  'T'  => "0868 3830"
  'U'  => "~080311305258"
  'V'  => "083068"
  'W'  => "0820456088"
  'X'  => "0058 0850"
  'Y'  => "083468 3430"
  'Z'  => "08580050"
  '!'  => "1803 0000"
  '?'  => "~0728462423 2020"
  '.'  => "0000"
  ','  => "1200"
  '-'  => "0434"
  else => ""
}

pub data Stroke { points: List<Xy>, is_curve: Bool }
pub data Lettering { strokes: List<Stroke>, width: F64 }

pub fn lettering(text: Str) -> Lettering {
  var strokes = List<Stroke>(), left = 0.0, hand = Hand(text.size)
  for letter in text.upper_ascii().chars {
    baseline = hand.shake(0.45)
    var right = left + (if letter == ' ' { 1.5 } else { 0.0 })
    for word in glyph(letter).words() {
      stroke = read_stroke(word, left, baseline)
      for (x, _) in stroke.points { right = max(right, x) }
      strokes.push(stroke)
    }

    left = right + 2.6
  }

  Lettering { strokes, width: left - 2.6 }
}

fn read_stroke(word: Str, left: F64, baseline: F64) -> Stroke {
  digits = word.strip_prefix("~") else word
  points = List.filled_by(digits.size / 2, i => {
    // The slight drift gives a dot some length, without which a canvas wouldn't draw it.
    (left + F64(digits[2 * i] - '0') + 0.02 * F64(i), baseline + F64(digits[2 * i + 1] - '0'))
  })

  Stroke { points, is_curve: word.starts_with("~") }
}

// Writes text with its middle at x and y.
pub fn write(edit sketch: Sketch, text: Str, x: F64, y: F64, height: F64, color: Color = ink) {
  (page, words, size) = (sketch.surface, lettering(text), height / letter_height)

  // Words read the right way round even beside someone who's drawn mirrored.
  forward = if page.is_facing() { size } else { -size }
  sketch.surface = page.moved(x, y).scaled(forward / 3.0, size / 3.0)
  for stroke in words.strokes {
    // They're traced at three times the size, where the wobble is small enough to leave them
    // legible.
    points = stroke.points.map(
      ((across, up)) => (3.0 * (across - words.width / 2.0), 3.0 * (up - letter_height / 2.0))
    )
    if stroke.is_curve {
      sketch.curve(points, color: color, width: 1.5 * size)
    } else {
      sketch.line(points, color: color, width: 1.5 * size)
    }
  }

  sketch.surface = page
}

pub fn can_write(text: Str) -> Bool {
  text.upper_ascii().bytes.all(letter => letter == ' ' or glyph(Char(letter)) != "")
}

expect can_write("The quick brown fox jumps over the lazy dog!") and not can_write("#")
expect lettering("HI").strokes.size == 4 and lettering("HI").width.is_near(7.64, 0.001)
