// The things that stand on sills and roofs.
import ../marker/colors {
  blue, brown, crimson, gray, green, orange, pink, red, slate, soot, tan, white, yellow,
}
import ../marker/sketch { Sketch }
import ../marker/wobble { Xy }
import ../picture/easing { cycle, hump, pop, ramp }
import ./cue { BuildUp, Cue }
import ./neighbors { notes }
import ./person { Look }
import ./props { arc, burst, fumes, waltz, waltz_radius }
import ./spots { beside_the_horn, chimney_mouth }

pub fn bust(edit sketch: Sketch, cue: Cue) {
  sketch.tube([(-8, 0), (40, 0)], tan, 4)
  sketch.surface = sketch.surface.moved(22, 3).turned(0.08 * cue.jolt())
  if cue.knock_on.landed() is none { statue(edit sketch, :grumpy) }
}

pub fn statue(edit sketch: Sketch, mood: person.Mood) {
  marble = gray.mixed(white, 0.35)
  sketch.shape([(-13, 0), (13, 0), (5, 8), (5, 14), (19, 28), (-19, 28), (-5, 14), (-5, 8)], marble)
  sketch.surface = sketch.surface.moved(1, 46)
  person.head(
    edit sketch,
    Look { skin: marble, shirt: marble, hair: :curls, hair_color: marble, nose: 6 },
    mood,
  )
}

pub fn cactus(edit sketch: Sketch, cue: Cue) {
  sketch.tube([(-8, 0), (42, 0)], tan, 4)
  sketch.surface = sketch.surface.moved(24, 3).turned(0.12 * cue.jolt())

  // It holds out an arm for a partner.
  reach = if cue.knock_on.landed() is none {
    0.0
  } else {
    22.0 * pop(cue.knock_on.since(), 0.2, 0.7)
  }

  sketch.tube(
    [(-18, 48), (-16, 34), (0, 30), (15.0 + reach / 2.0, 27), (19.0 + reach, 36)],
    green,
    7,
  )
  sketch.blob([(-8, 14), (-10, 44), (0, 62), (10, 44), (8, 14)], green)
  for (x, y) in [
    (8.0, 52.0), (9.0, 42.0), (-14.0, 55.0), (-3.0, 44.0), (-2.0, 30.0), (-27.0, 42.0),
    (22.0, 30.0),
  ] {
    sketch.line([(x, y), (x + 6.0, y + 2.0)], width: 1.6)
  }

  sketch.shape([(-11, 0), (11, 0), (15, 19), (-15, 19)], orange)
  if cue.favor.landed() == :kiss {
    bloom = 8.0 * pop(cue.favor.since(), 1, 1.5)
    sketch.oval(0, 65, bloom, bloom, pink, width: 2)
    sketch.dot(0, 65, bloom / 3.0, color: yellow)
  }
}

pub fn gramophone(edit sketch: Sketch, cue: Cue) {
  sketch.box(6, 0, 56, 17, brown)
  sketch.oval(36, 20, 19, 3.5, soot, width: 2)
  if cue.favor.landed() is not none and not cue.build_up.has_flown() {
    notes(edit sketch, 52, 56, cue.favor.since() * 0.6, 3)
  }

  strain = cue.build_up.strain()
  if strain > 0.0 {
    waltz(edit sketch, beside_the_horn, waltz_radius * strain, cue.seconds)
  }

  // The horn swells with the waltz, and droops without it.
  nod = if cue.build_up.since_launch is some(since) {
    -0.5 * pop(since, 0, 0.6)
  } else {
    0.1 * ((cue.favor.since() + cue.build_up.haste) * 6.0).sin()
  }

  sketch.surface =
    sketch.surface.moved(10, 17).turned(nod).scaled(1.0 + 0.3 * strain, 1.0 + 0.3 * strain)
  sketch.tube([(0, 0), (-4, 16), (4, 30)], yellow, 4)
  sketch.shape([(0, 30), (6, 26), (38, 26), (20, 62)], yellow)
  sketch.blob([(20, 62), (35, 49), (38, 26), (25, 41)], orange)
}

pub fn chimney(edit sketch: Sketch, cue: Cue) {
  strain = cue.build_up.strain()
  if strain < 0.6 and cue.knock_on.landed() is none {
    smoke(edit sketch, cue, ramp(strain, 0.6, 0.3))
  }

  if strain > 0.0 {
    for side in [-1.0, 1.0] {
      fumes(edit sketch, (18.0 * side, 44), (34.0 * side, 10), 11.0 * strain, cue.seconds * 2.0)
    }
  }

  belly = 13.0 + 13.0 * strain + 3.0 * cue.build_up.rattle(cue.seconds)
  stack: List<Xy> = if strain == 0.0 {
    [(-13, 0), (13, 0), (12, 36), (-12, 36)]
  } else {
    [(-13, 0), (13, 0), (belly, 11), (belly, 25), (12, 36), (-12, 36), (-belly, 25), (-belly, 11)]
  }

  sketch.color_in(stack, red, nib: 4, width: 3.6)
  chimney_pot(edit sketch)
  sketch.line([(-11, 14), (4, 14), (4, 24), (11, 24)], width: 2)
  if cue.build_up.since_launch is some(since) {
    burst(edit sketch, chimney_mouth, 13, slate, since)
  }
}

pub fn chimney_pot(edit sketch: Sketch) { sketch.box(-17, 35, 17, 45, tan, width: 3.6) }

fn smoke(edit sketch: Sketch, cue: Cue, thickness: F64) {
  for i in 0..4 {
    along = cycle(cue.seconds * 0.35, i, 4)
    size = 11.0 * thickness * hump(along, -0.15, 1)
    if cue.favor.landed() == :cat {
      sketch.oval(
        (14.0 + 34.0 * along) * (if i % 2 == 0 { 1.0 } else { -1.0 }),
        46.0 + 26.0 * along,
        size,
        size * 0.8,
        slate,
        width: 1.8,
      )
    } else {
      sketch.oval(
        7.0 * (along * 7.0).sin(),
        48.0 + 46.0 * along,
        size,
        size * 0.8,
        white,
        width: 1.8,
      )
    }
  }
}

// How wide a weathercock looks, from -1 to 1, once something has set it spinning.
pub fn spin(since: F64, build_up: BuildUp) -> F64 {
  // Rid of the cat, it runs down.
  angle = if build_up.since_launch is some(free) {
    14.0 * (-free).exp()
  } else {
    (since + build_up.haste) * 7.0
  }

  width = angle.cos()
  max(width.abs(), 0.15).copysign(width)
}

fn whirlwind(edit sketch: Sketch, strength: F64, seconds: F64) {
  for i in 0..5 {
    (wide, from) = (strength * (26.0 + 9.0 * F64(i)), seconds * 9.0 + F64(2 * i))
    sketch.curve(
      arc((0, 26.0 + 17.0 * F64(i)), wide, wide / 5.0, from, from + 4.4),
      color: blue,
      width: 3.4,
    )
  }
}

pub fn weathercock(edit sketch: Sketch, cue: Cue) {
  sketch.line([(-9, 0), (0, 8), (9, 0), (0, 8), (0, 32)], width: 3.4)
  if cue.build_up.strain() > 0.0 { whirlwind(edit sketch, cue.build_up.strain(), cue.seconds) }
  sketch.surface = sketch.surface.scaled(spin(cue.favor.since(), cue.build_up), 1)
  sketch.line([(-24, 19), (24, 19), (17, 24), (17, 14), (24, 19)])
  if cue.knock_on.landed() is not none {
    sketch.surface = sketch.surface.turned(0.05 * (cue.knock_on.since() * 9.0).sin())
  }

  sketch.blob([(9, 58), (12, 67), (16, 63), (20, 65), (20, 57)], crimson, width: 2)
  sketch.shape([(19, 56), (28, 52), (19, 49)], orange, width: 2)
  sketch.blob(
    [(0, 27), (16, 34), (21, 54), (12, 59), (5, 45), (-8, 45), (-22, 58), (-23, 40), (-13, 31)],
    yellow,
  )
  sketch.dot(15, 53, 1.6)
}
