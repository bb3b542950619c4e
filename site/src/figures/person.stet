// The parts of a person. Every figure is drawn with its origin on the sill, and faces along x.
import ../marker/colors { Color, crimson, ink, pink, white }
import ../marker/sketch { Sketch, ring }
import ../marker/wobble { Xy }

pub type Mood = dozing | grumpy | puckered | startled | delighted | wistful

pub type Hair = bald | short | bun | curls

pub data Look { skin: Color, shirt: Color, hair: Hair, hair_color: Color, nose: F64 = 5.0 }

// Draws someone who leans out. It leaves the sketch on their head, ready for a hat or whiskers.
pub fn lean_out(edit sketch: Sketch, look: Look, mood: Mood, seconds: F64) {
  nod = (seconds * 1.9 + look.shirt.r).sin()
  stretch = if mood is :startled | :delighted { 3.0 } else { 0.0 }
  sketch.blob([(-10, 1), (-7, 22), (10, 38), (29, 33), (26, 14), (14, 0)], look.shirt)
  sketch.surface = sketch.surface.moved(24, 50.0 + nod * 0.8 + stretch).turned(nod * 0.04)
  head(edit sketch, look, mood)
}

pub fn arm(edit sketch: Sketch, look: Look, hand: Xy) {
  (x, y) = hand
  sketch.tube([(17, 25), (x / 2.0 + 10.0, y / 2.0 + 5.0), hand], look.shirt, 7)
  sketch.oval(x, y, 5, 5, look.skin, width: 2.4)
}

pub fn head(edit sketch: Sketch, look: Look, mood: Mood) {
  if look.hair == :bun { sketch.oval(-11, 20, 9, 9, look.hair_color) }
  sketch.oval(0, 0, 18, 18, look.skin)
  hair(edit sketch, look)
  sketch.dot(-5, -6, if mood == :delighted { 5 } else { 3.6 }, color: look.skin.mixed(crimson, 0.3))
  eyes(edit sketch, mood)
  mouth(edit sketch, mood)
  sketch.oval(16.0 + look.nose / 2.0, -1, look.nose, look.nose * 0.75, look.skin, width: 2.4)
}

fn hair(edit sketch: Sketch, look: Look) {
  match look.hair {
    :bald => sketch.oval(-16, 0, 5, 8, look.hair_color, width: 2.4)
    :short | :bun =>
      sketch.blob([(-19, -5), (-17, 12), (-2, 21), (14, 15), (2, 12), (-9, 8)], look.hair_color)
    :curls => for (x, y) in [(-18.0, -4.0), (-16.0, 9.0), (8.0, 19.0), (-6.0, 18.0)] {
      sketch.oval(x, y, 8, 7.5, look.hair_color, width: 2.4)
    }
  }
}

pub fn eyes(edit sketch: Sketch, mood: Mood) {
  for x in [-1.0, 10.5] {
    match mood {
      :dozing | :puckered => sketch.curve([(x - 3.8, 4.5), (x, 1.5), (x + 3.8, 4.5)], width: 2.1)
      :grumpy => sketch.line([(x - 3.5, 3), (x + 3.5, 3)], width: 2.1)
      :wistful => sketch.curve([(x - 3.5, 2), (x, 1), (x + 3.5, 3)], width: 2.1)
      :startled => {
        sketch.oval(x, 5, 4.8, 6.2, white, width: 2)
        sketch.dot(x + 1.4, 5, 2)
      }
      :delighted => {
        sketch.dot(x, 3.5, 3.4)
        sketch.dot(x + 1.0, 4.8, 1.1, color: white)
      }
    }
  }

  if mood == :grumpy { sketch.line([(-5, 10), (5, 6.5), (14, 10)]) }
}

fn mouth(edit sketch: Sketch, mood: Mood) {
  match mood {
    :dozing => sketch.curve([(1, -9), (6, -12), (11, -9.5)], width: 2.1)
    :grumpy | :wistful => sketch.curve([(2, -12), (6, -9.5), (10, -11.5)], width: 2.1)
    :puckered => lips(edit sketch, 18, -10)
    :startled => sketch.oval(7, -11, 3.2, 4, ink, width: 1)
    :delighted => sketch.blob([(-1, -6), (6, -7), (13, -6), (7, -13)], white, width: 2.1)
  }
}

pub fn lips(edit sketch: Sketch, x: F64, y: F64) {
  for half in [-2.6, 2.6] { sketch.oval(x, y + half, 5.5, 3, crimson, width: 1.6) }
}

pub fn mustache(edit sketch: Sketch, color: Color) {
  sketch.tube([(-2, -4), (4, -8), (13, -6), (21, -8), (26, -4)], color, 2.2)
}

pub fn spectacles(edit sketch: Sketch) {
  for x in [-1.5, 11.5] {
    rim = ring(x, 3.5, 6.3, 6.3, 7)
    sketch.curve(rim + [rim[0]], width: 1.7)
  }
}

pub fn heart(edit sketch: Sketch, x: F64, y: F64, size: F64) {
  page = sketch.surface
  sketch.surface = page.moved(x, y).scaled(size, size)
  sketch.shape(
    [(0, -9), (8, -1), (9, 4), (5, 8), (0, 4), (-5, 8), (-9, 4), (-8, -1)],
    pink.mixed(crimson, 0.5),
    width: 2.2 * size,
  )
  sketch.surface = page
}
