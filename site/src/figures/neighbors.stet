// The people who wait at their windows.
import math { pi }
import ../marker/colors {
  Color, brown, cocoa, crimson, gray, green, mint, navy, olive, orange, peach, pink, plum, red, sky,
  slate, soot, tan, white, yellow,
}
import ../marker/sketch { Sketch, ring }
import ../picture/easing { blend, cycle, ease, hump, pop, ramp }
import ./cue { Cue }
import ./person { Look, arm, lean_out, mustache, spectacles }
import ./props { bubble_radius, soap_bubble }
import ./spots { flyer_landing, on_the_bell, trombone_bell }

pub fn cup(edit sketch: Sketch, color: Color) {
  sketch.shape([(46, 34), (68, 34), (65, 16), (49, 16)], color)
}

pub fn grump(edit sketch: Sketch, cue: Cue) {
  look = Look { skin: peach, shirt: slate, hair: :bald, hair_color: gray, nose: 7.5 }
  if cue.knock_on.landed() == :bubble {
    snatch = ease(cue.knock_on.since(), 0.3, 0.9) * (32.0 + 6.0 * (cue.seconds * 9.0).sin())
    arm(edit sketch, look, (45.0 + snatch, 23.0 + snatch / 4.0))
  } else {
    cup(edit sketch, white)
    arm(edit sketch, look, (45, 23))
  }

  if cue.knock_on.landed() == :gerald {
    sketch.surface = sketch.surface.turned(0.2 * pop(cue.knock_on.since(), 0, 0.4))
  }

  is_put_out = cue.favor.landed() == :shave or cue.knock_on.landed() is not none
  lean_out(edit sketch, look, if is_put_out { :startled } else { :grumpy }, cue.seconds)
}

pub fn nurse(edit sketch: Sketch, cue: Cue) {
  look = Look { skin: cocoa, shirt: mint, hair: :curls, hair_color: soot, nose: 4 }
  cup(edit sketch, yellow)
  arm(edit sketch, look, (45, 23))
  mood: person.Mood = if cue.knock_on.landed() is not none {
    :grumpy
  } else if cue.favor.landed() is none {
    :wistful
  } else {
    :delighted
  }

  lean_out(edit sketch, look, mood, cue.seconds)
  sketch.shape([(-11, 20), (10, 21), (13, 35), (-15, 34)], white)
  sketch.line([(-5, 27), (3, 27), (-1, 27), (-1, 24), (-1, 31)], color: crimson, width: 2.4)
}

pub fn trombonist(edit sketch: Sketch, cue: Cue) {
  look = Look { skin: cocoa, shirt: navy, hair: :short, hair_color: soot }
  sill = sketch.surface
  slide = 76.0 + 9.0 * (cue.seconds * 3.0).sin() + 14.0 * cue.jolt()
  arm(edit sketch, look, (slide - 22.0, 24))
  is_blocked = cue.knock_on.landed() is not none
  lean_out(edit sketch, look, if is_blocked { :startled } else { :dozing }, cue.seconds)
  if is_blocked {
    cheek = (11.0 + (cue.seconds * 8.0).sin()) * pop(cue.knock_on.since(), -0.1, 0.5)
    sketch.oval(-4, -11, cheek, cheek, look.skin.mixed(crimson, 0.4))
  }

  sketch.blob([(-21, 12), (-12, 24), (10, 25), (15, 17), (-4, 16)], crimson)
  sketch.surface = sill
  sketch.tube(
    [(37, 40), (52, 33), (slide, 24), (slide, 16), (50, 23), (45, 30), (55, 44)],
    yellow,
    3.2,
  )
  sketch.shape([(51, 42), (56, 39), (80, 49), (53, 67)], yellow)
  sketch.blob(
    [(53, 67), (69, 63), (80, 49), (65, 54)],
    if cue.favor.landed() == :coffee { brown } else { orange },
  )
  if is_blocked { return }
  if cue.favor.landed() is none or cue.build_up.has_flown() {
    notes(edit sketch, 70, 68, cue.seconds * 0.4, 1)
  } else {
    spout(edit sketch, cue)
  }

  radius = bubble_radius * cue.build_up.strain() * (0.85 + 0.15 * cue.build_up.climax)
  if radius > 0.0 {
    soap_bubble(edit sketch, on_the_bell(radius), radius, cue.seconds)
  }
}

// Whatever goes into a trombone comes out again.
fn spout(edit sketch: Sketch, cue: Cue) {
  for i in 0..9 {
    spread = F64(i * 4 % 9) * 9.0 - 30.0
    if cue.favor.landed() == :coffee {
      along = cycle(cue.favor.since() * 1.1, i, 9) * ramp(cue.favor.since(), 0.3, 0.9)
      sketch.oval(
        trombone_bell.0 + spread * along,
        60.0 + 62.0 * hump(along, 0, 1.2),
        3.8,
        5,
        brown,
        width: 1.6,
      )
    } else {
      along = cycle(cue.favor.since() * 0.3, i, 9) * ramp(cue.favor.since(), 0, 1.5)

      // The small bubbles give way to the large one.
      size = (3.0 + 9.0 * along) * ramp(cue.build_up.level, 0.6, 0.2)
      if size == 0.0 { return }
      sketch.oval(
        trombone_bell.0 + spread * along * 1.3,
        62.0 + 95.0 * along,
        size,
        size,
        sky.mixed(white, 0.6),
        width: 1.8,
      )
    }
  }
}

pub fn notes(edit sketch: Sketch, x: F64, y: F64, time: F64, count: Int) {
  for i in 0..count {
    along = cycle(time, i, count)
    (left, bottom) = (x + 34.0 * along + 7.0 * (along * 9.0).sin(), y + 40.0 * along)
    sketch.dot(left, bottom, 3.6)
    sketch.line(
      [(left + 2.6, bottom), (left + 3.0, bottom + 14.0), (left + 9.0, bottom + 10.0)],
      width: 2.2,
    )
  }
}

pub fn captain(edit sketch: Sketch, cue: Cue) {
  look = Look { skin: olive, shirt: navy, hair: :short, hair_color: white, nose: 6.5 }
  (sill, has_sunk) = (sketch.surface, cue.knock_on.landed() == :bubble)
  if has_sunk {
    fit = ease(cue.knock_on.since(), 0, 0.3)
    (x, y) = flyer_landing(:bubble, :captain)
    soap_bubble(
      edit sketch,
      (blend(x, 34, fit), blend(y, 56, fit)),
      bubble_radius - 4.0 * fit,
      cue.seconds,
    )
  }

  // He holds out his cap when he hears Gerald coming.
  doff = cue.knock_on.readiness(:gerald, -0.9, -0.3)
  if doff > 0.0 {
    arm(edit sketch, look, (blend(40, 53, doff), blend(60, 22, doff)))
  }

  mood: person.Mood = if cue.knock_on.landed() == :gerald {
    :delighted
  } else if cue.favor.landed() == :coffee or has_sunk {
    :startled
  } else {
    :dozing
  }

  lean_out(edit sketch, look, mood, cue.seconds)
  sketch.blob(
    [(0, -16), (12, -13), (25, -13), (24, -24), (8, -24)],
    if cue.favor.landed() == :coffee { brown } else { olive },
  )
  for (x, y) in ring(15, -19, 7, 2.5, 5) { sketch.dot(x, y, 0.9) }
  leap = if cue.favor.landed() == :coffee {
    26.0 * hump(cue.favor.since(), 0, 0.8) + 3.0
  } else {
    0.0
  }

  sketch.surface = sketch.surface.moved(52.0 * doff, leap - 13.0 * doff).turned(-pi * doff)
  sketch.blob([(-17, 14), (-20, 26), (2, 31), (19, 27), (14, 15)], white)
  sketch.tube([(-16, 13), (6, 15), (24, 12)], navy, 3)
  sketch.dot(4, 23, 3.2, color: yellow)
  sketch.surface = sill
  if has_sunk {
    salute(edit sketch, look, pop(cue.knock_on.since(), 0.4, 0.8))
  }
}

fn salute(edit sketch: Sketch, look: Look, height: F64) {
  (x, y) = (10.0 * height, blend(20, 62, height))
  sketch.tube([(8, 24), (-12, 38), (x, y)], look.shirt, 7)
  sketch.oval(x, y, 7.5, 4.5, look.skin, width: 2.4)
}

pub fn sweetheart(edit sketch: Sketch, cue: Cue) {
  look = Look { skin: olive, shirt: white, hair: :short, hair_color: brown }
  if cue.knock_on.landed() is not none {
    mop(edit sketch, pop(cue.knock_on.since(), 0, 0.5))
    arm(edit sketch, look, (60, 18))
  }

  lean_out(edit sketch, look, :puckered, cue.seconds)
  sketch.blob([(-8, 19), (4, 30), (22, 29), (17, 17), (4, 14)], brown)
}

fn mop(edit sketch: Sketch, height: F64) {
  top = 18.0 + 46.0 * height
  sketch.tube([(57, top - 66.0), (66, top)], tan, 3.5)
  for x in [-14.0, 14.0, -7.0, 7.0, 0.0] {
    sketch.tube([(66, top), (66.0 + x * 0.8, top - 5.0), (66.0 + x, top - 28.0)], gray, 3.5)
  }

  sketch.shape([(57, top + 8.0), (75, top - 1.0), (75, top + 8.0), (57, top - 1.0)], pink, width: 2)
}

pub fn widower(edit sketch: Sketch, cue: Cue) {
  is_kissed = cue.favor.landed() == :kiss
  look = Look {
    skin: if is_kissed { pink } else { peach },
    shirt: green,
    hair: :bald,
    hair_color: white,
    nose: 6,
  }

  plate = if is_kissed { 8.0 } else { 20.0 }
  is_dancing = cue.knock_on.landed() is not none
  lift = if is_dancing { pop(cue.knock_on.since(), 0.2, 0.8) } else { 0.0 }
  arm(edit sketch, look, (52.0 + 22.0 * lift, plate - 4.0 + 52.0 * lift))
  sill = sketch.surface
  sketch.surface = sill.moved(62.0 + 12.0 * lift, plate + 2.0 + 56.0 * lift)
    .turned(0.2 * lift * (cue.seconds * 11.0).sin())
  sketch.oval(0, 0, 22, 4.5, white)
  sketch.surface = sill
  mood: person.Mood = if is_dancing {
    :delighted
  } else if is_kissed {
    :startled
  } else if cue.favor.landed() is none {
    :wistful
  } else {
    :delighted
  }

  lean_out(edit sketch, look, mood, cue.seconds)
  if is_kissed {
    for x in [-1.5, 11.5] {
      sketch.dot(x, 3.5, 6.0 * ramp(cue.favor.since(), 0.6, 1.4), color: sky.mixed(white, 0.5))
    }
  }

  spectacles(edit sketch)
  sketch.shape([(-9, -18), (8, -27), (8, -18), (-9, -27)], crimson, width: 2)
}

pub fn diver(edit sketch: Sketch, cue: Cue) {
  sketch.blob([(-10, 1), (-7, 22), (10, 38), (31, 31), (28, 12), (14, 0)], tan)
  sketch.surface = sketch.surface.moved(24.0 + 3.0 * cue.jolt(), 50)
  sketch.tube([(-4, 20), (-14, 30), (-26, 16), (-27, -6)], slate, 3.5)
  sketch.oval(0, 0, 22, 22, orange)
  sketch.oval(5, 1, 14, 14, sky)
  for (x, y) in ring(3.5, 0.5, 17.5, 17.5, 9) { sketch.dot(x, y, 1.2) }
  person.eyes(edit sketch, if cue.favor.landed() is none { :dozing } else { :startled })
  sketch.dot(6, -7, 1.8)
}

pub fn banker(edit sketch: Sketch, cue: Cue) {
  look = Look { skin: peach, shirt: soot, hair: :bald, hair_color: slate, nose: 6 }
  if cue.knock_on.landed() == :cat { return hauled_by_the_tie(edit sketch, look, cue) }
  sketch.curve([(42, 22), (47, 27), (50, 20), (50, -24)])
  sketch.shape([(44, 8), (56, 8), (50, -20)], navy)
  arm(edit sketch, look, (47, 17))
  lean_out(edit sketch, look, :dozing, cue.seconds)
  if cue.knock_on.landed() == :hat {
    glow = pop(cue.knock_on.since(), 0.2, 0.9)
    for (x, y, size) in [(-7.0, -6.0, 6.5), (19.0, -1.0, 4.0)] {
      sketch.dot(x, y, size * glow, color: red)
    }
  }

  mustache(edit sketch, slate)
  sketch.shape([(-1, -19), (3, -34), (-3, -40), (-6, -32)], crimson, width: 2)
}

// Only his umbrella, which is hooked on the window, keeps him in.
fn hauled_by_the_tie(edit sketch: Sketch, look: Look, cue: Cue) {
  pull = pop(cue.knock_on.since(), 0, 0.5)
  sketch.curve([(-12, 50), (-9, 58), (-3, 53), (22, 14)])
  sketch.shape([(-3, 42), (7, 48), (18, 20)], navy)
  sketch.tube([(-2, 8), (26.0 * pull, 12)], look.shirt, 16)
  sketch.surface = sketch.surface.moved(20.0 * pull, 4.0 * pull).turned(-0.65 * pull)
  lean_out(edit sketch, look, :startled, cue.seconds)
  mustache(edit sketch, slate)
}

pub fn granny(edit sketch: Sketch, cue: Cue) {
  look = Look { skin: olive, shirt: plum, hair: :bun, hair_color: white, nose: 4.5 }
  sketch.blob(
    [(36, 20), (60, 19), (84, 20), (82, 12), (84, 5), (60, 5), (36, 5), (38, 12)],
    crimson,
  )
  if cue.knock_on.landed() == :hat { return scolding(edit sketch, look, cue) }

  // She pats whatever has landed on her cushion, which is a favor or a knock-on but never both.
  height = if cue.favor.landed() is not none {
    patting(cue.favor.since())
  } else if cue.knock_on.landed() is not none {
    patting(cue.knock_on.since())
  } else {
    16.0
  }

  arm(edit sketch, look, (43, height))
  lean_out(edit sketch, look, :dozing, cue.seconds)
  spectacles(edit sketch)
}

fn patting(since: F64) -> F64 { 36.0 + 5.0 * (since * 6.0).sin() }

// With soot on her spectacles, she can't see what she's wagging her finger at.
fn scolding(edit sketch: Sketch, look: Look, cue: Cue) {
  grime = ramp(cue.knock_on.since(), 0, 0.3)
  sketch.tube([(47, 26), (48.0 + 5.0 * (cue.seconds * 12.0).sin(), 39)], look.skin, 3)
  arm(edit sketch, look, (47, 24))
  lean_out(
    edit sketch,
    Look { ..look, hair_color: look.hair_color.mixed(slate, grime) },
    :grumpy,
    cue.seconds,
  )
  for x in [-1.5, 11.5] { sketch.dot(x, 3.5, 6.0 * grime, color: soot) }
  spectacles(edit sketch)
}

pub fn magician(edit sketch: Sketch, cue: Cue) {
  look = Look { skin: peach, shirt: soot, hair: :short, hair_color: gray, nose: 5.5 }
  sketch.shape([(14, 38), (-4, 52), (0, 32), (-18, 2), (8, 4)], crimson)
  arm(edit sketch, look, (62, 12))
  has_hat = cue.favor.landed() is not none or cue.knock_on.landed() is not none
  lean_out(edit sketch, look, if has_hat { :delighted } else { :wistful }, cue.seconds)
  sketch.shape([(2, -17), (11, -15), (10, -28)], gray, width: 2.2)
}
