// The animals that live in the courtyard.
import math { pi }
import ../marker/colors {
  blue, brown, crimson, green, ink, orange, pink, sand, sky, tan, white, yellow,
}
import ../marker/sketch { Sketch }
import ../picture/easing { cycle, hump, pop }
import ./cue { Cue }
import ./person
import ./props { arc, burst }
import ./spots { bowl_rim }

pub fn bulldog(edit sketch: Sketch, cue: Cue) {
  sketch.blob([(-10, 1), (-6, 24), (14, 34), (30, 20), (20, 0)], tan)
  for x in [14.0, 32.0] { sketch.oval(x, 2, 8, 5.5, white) }
  sketch.tube([(6, 27), (17, 16), (33, 17)], crimson, 5)
  howl = if cue.knock_on.landed() is none { 0.0 } else { pop(cue.knock_on.since(), 0, 0.5) }
  sketch.surface = sketch.surface.moved(26, 40).turned(0.12 * cue.jolt() + 0.55 * howl)
  sketch.blob([(10, 16), (23, 21), (28, 9)], brown)
  sketch.oval(0, 0, 24, 20, tan)
  sketch.blob([(-9, 17), (-22, 21), (-28, 4), (-18, 7)], brown)
  gape = howl * (11.0 + 3.0 * (cue.seconds * 5.0).sin())
  sketch.oval(11, -17.0 - gape, 14, 7, white)
  if gape > 0.0 {
    sketch.oval(11, -17, 10, gape, crimson.mixed(ink, 0.5), width: 2)
  }

  lick = if cue.favor.landed() is none or howl > 0.0 {
    0.0
  } else {
    pop(cue.favor.since(), 0.3, 0.7) * (1.0 + 0.25 * (cue.favor.since() * 9.0).sin())
  }

  if lick > 0.0 {
    sketch.tube(
      [(12, -15), (12.0 + 14.0 * lick, -23), (12.0 + 26.0 * lick, -22.0 + 14.0 * lick)],
      pink,
      8,
    )
  }

  sketch.blob(
    [(11, 1), (-2, -3), (-9, -18), (1, -19), (11, -9), (21, -18), (29, -15), (23, -2)],
    white,
  )
  for x in [5.0, 17.0] {
    sketch.shape([(x - 2.5, -17), (x, -9), (x + 2.5, -17)], white, width: 1.6)
  }

  sketch.oval(12, -1, 6, 4, ink)
  sketch.surface = sketch.surface.moved(2, 5)
  person.eyes(
    edit sketch,
    if howl > 0.0 { :wistful } else if cue.favor.landed() == :kiss { :delighted } else { :grumpy },
  )
  if howl > 0.0 {
    for i in 0..3 {
      along = cycle(cue.seconds, i, 3)
      sketch.oval(-6.0 - 24.0 * along, -26.0 * along * along, 3, 3.6, sky, width: 1.4)
    }
  }
}

pub fn goldfish(edit sketch: Sketch, cue: Cue) {
  (sill, build_up) = (sketch.surface, cue.build_up)
  sketch.tube([(-8, 0), (48, 0)], tan, 4)
  sketch.surface = sill.moved(3.0 * build_up.rattle(cue.seconds), 0)
  bowl(edit sketch, cue)
  if build_up.has_flown() { return }
  if build_up.climax > 0.5 {
    sketch.surface = sketch.surface.moved(bowl_rim.0, bowl_rim.1 * build_up.climax).turned(pi / 2.0)
  } else if cue.favor.landed() == :coffee {
    // After an espresso, he loops the loop.
    loop_size = 30.0 * pop(cue.favor.since(), 0.2, 1) * (1.0 - 2.0 * build_up.climax)
    sketch.surface = sill.moved(26.0 + 1.2 * loop_size, 22.0 + 0.6 * loop_size)
      .turned((cue.favor.since() + build_up.haste) * 7.0)
    if build_up.level > 0.0 {
      sketch.curve(
        arc((0, 0), loop_size, loop_size, -2.0 - 4.6 * build_up.level, -2),
        color: orange,
        width: 7.0 * build_up.level,
      )
    }

    sketch.surface = sketch.surface.moved(0, -loop_size)
  } else {
    sketch.surface = sill.moved(27.0 + 3.0 * cue.seconds.sin(), 26)
  }

  is_bathing = cue.knock_on.landed() is not none
  gerald(
    edit sketch,
    is_awake: cue.favor.landed() is not none or is_bathing,
    has_beard: cue.favor.landed() == :shave,
  )
  if is_bathing {
    // A shower cap, a towel and a blush.
    sketch.blob([(-6, 7), (-5, 14), (5, 16), (12, 9), (3, 8)], pink, width: 1.8)
    sketch.box(-10, -11, -1, 6, white, width: 1.8)
    sketch.dot(5, -4, 2.8, color: crimson)
  }
}

fn bowl(edit sketch: Sketch, cue: Cue) {
  coffee = tan.mixed(brown, 0.4)
  contents = if cue.build_up.has_flown() {
    white
  } else if cue.favor.landed() == :coffee {
    coffee
  } else {
    sky
  }

  sketch.blob([(12, 45), (1, 26), (11, 5), (41, 5), (51, 26), (40, 45)], contents)
  sketch.oval(bowl_rim.0, bowl_rim.1, 16, 4, white)
  if cue.build_up.since_launch is some(since) {
    sketch.line([(15, 8), (37, 8)], color: coffee, width: 5)
    burst(edit sketch, bowl_rim, 5, coffee, since)
  } else if cue.build_up.level > 0.0 {
    // It comes slowly to the boil.
    for i, (x, y) in [(6.0, 38.0), (46.0, 39.0), (13.0, 48.0), (39.0, 48.0), (26.0, 52.0)] {
      size = cue.build_up.level * (9.0 + 2.0 * (cue.seconds * 9.0 + F64(2 * i)).sin())
      sketch.oval(x, y, size, size, sand, width: 1.8)
    }
  }
}

pub fn gerald(edit sketch: Sketch, is_awake: Bool = true, has_beard: Bool = false) {
  sketch.shape([(-8, 0), (-19, 8), (-18, -8)], orange, width: 2.2)
  sketch.oval(0, 0, 12, 8.5, orange, width: 2.2)
  if has_beard {
    sketch.blob([(2, -3), (13, -2), (14, -11), (7, -21), (1, -12)], white, width: 1.8)
  }

  if is_awake {
    sketch.oval(5, 3, 4.2, 4.2, white, width: 1.6)
    sketch.dot(6, 3, 1.5)
  } else {
    sketch.curve([(2, 3), (5, 1), (8, 3)], width: 1.8)
  }
}

pub fn parrot(edit sketch: Sketch, cue: Cue) {
  sketch.tube([(-6, 2), (22, 8), (22, 18)], brown, 3)
  sketch.tube([(10, 19), (36, 19)], brown, 3)
  bark = if cue.favor.landed() is none {
    0.0
  } else {
    hump(cue.favor.since().floor_mod(0.9), 0, 0.35)
  }

  sketch.surface = sketch.surface.moved(22, 22).turned(-0.45 * bark)
  is_ousted = cue.knock_on.landed() is not none
  if is_ousted {
    swing = 2.25 * pop(cue.knock_on.since(), 0, 0.4) + 0.08 * (cue.knock_on.since() * 5.0).sin()
    sketch.surface = sketch.surface.moved(4.0 * swing, -2.5 * swing).turned(-swing).scaled(-1, 1)
  }

  sketch.shape([(-4, 8), (-22, -14), (-11, -14), (4, 4)], blue)
  sketch.oval(0, 16, 12, 17, green)
  sketch.blob([(0, 26), (-14.0 - 16.0 * bark, 22.0 + 16.0 * bark), (-13, 4), (1, 12)], yellow)
  sketch.oval(5, 38, 11, 11, crimson)
  sketch.shape([(13, 35), (21, 32.0 - 7.0 * bark), (12, 30)], yellow, width: 2)
  sketch.blob([(12, 44), (22, 43), (25, 33), (14, 36)], yellow, width: 2.2)
  sketch.dot(6, 41, 4.2, color: white)
  if cue.favor.landed() is none and not is_ousted {
    sketch.line([(3, 41), (9, 40)], width: 1.8)
  } else {
    sketch.dot(7, 41, 2)
  }
}
