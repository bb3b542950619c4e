// The animals that live in the courtyard.
import ../marker/colors { blue, brown, crimson, green, ink, orange, pink, sky, tan, white, yellow }
import ../marker/sketch { Sketch }
import ../picture/easing { hump, pop }
import ./cue { Cue }
import ./person

pub fn bulldog(edit sketch: Sketch, cue: Cue) {
  sketch.blob([(-10, 1), (-6, 24), (14, 34), (30, 20), (20, 0)], tan)
  for x in [14.0, 32.0] { sketch.oval(x, 2, 8, 5.5, white) }
  sketch.tube([(6, 27), (17, 16), (33, 17)], crimson, 5)
  sketch.surface = sketch.surface.moved(26, 40).turned(0.12 * cue.jolt())
  sketch.blob([(10, 16), (23, 21), (28, 9)], brown)
  sketch.oval(0, 0, 24, 20, tan)
  sketch.blob([(-9, 17), (-22, 21), (-28, 4), (-18, 7)], brown)
  sketch.oval(11, -17, 14, 7, white)
  lick = if cue.got is none {
    0.0
  } else {
    pop(cue.since, 0.3, 0.7) * (1.0 + 0.25 * (cue.since * 9.0).sin())
  }

  if lick > 0.0 {
    sketch.tube(
      [(12, -15), (12.0 + 14.0 * lick, -23), (12.0 + 26.0 * lick, -22.0 + 14.0 * lick)],
      pink,
      8,
    )
  }

  sketch.blob(
    [(11, 1), (-2, -3), (-9, -18), (1, -19), (11, -9), (21, -18), (29, -15), (23, -2)],
    white,
  )
  for x in [5.0, 17.0] {
    sketch.shape([(x - 2.5, -17), (x, -9), (x + 2.5, -17)], white, width: 1.6)
  }

  sketch.oval(12, -1, 6, 4, ink)
  sketch.surface = sketch.surface.moved(2, 5)
  person.eyes(edit sketch, if cue.got == :kiss { :delighted } else { :grumpy })
}

pub fn goldfish(edit sketch: Sketch, cue: Cue) {
  sketch.tube([(-8, 0), (48, 0)], tan, 4)
  sketch.blob(
    [(12, 45), (1, 26), (11, 5), (41, 5), (51, 26), (40, 45)],
    if cue.got == :coffee { tan.mixed(brown, 0.4) } else { sky },
  )
  sketch.oval(26, 46, 16, 4, white)
  if cue.got == :coffee {
    // After an espresso, he loops the loop.
    loop_size = 30.0 * pop(cue.since, 0.2, 1)
    sketch.surface = sketch.surface.moved(26.0 + 1.2 * loop_size, 22.0 + 0.6 * loop_size)
      .turned(cue.since * 7.0)
      .moved(0, -loop_size)
  } else {
    sketch.surface = sketch.surface.moved(27.0 + 3.0 * cue.seconds.sin(), 26)
  }

  sketch.shape([(-8, 0), (-19, 8), (-18, -8)], orange, width: 2.2)
  sketch.oval(0, 0, 12, 8.5, orange, width: 2.2)
  if cue.got == :shave {
    sketch.blob([(2, -3), (13, -2), (14, -11), (7, -21), (1, -12)], white, width: 1.8)
  }

  if cue.got is none {
    sketch.curve([(2, 3), (5, 1), (8, 3)], width: 1.8)
  } else {
    sketch.oval(5, 3, 4.2, 4.2, white, width: 1.6)
    sketch.dot(6, 3, 1.5)
  }
}

pub fn parrot(edit sketch: Sketch, cue: Cue) {
  sketch.tube([(-6, 2), (22, 8), (22, 18)], brown, 3)
  sketch.tube([(10, 19), (36, 19)], brown, 3)
  bark = if cue.got is none { 0.0 } else { hump(cue.since.floor_mod(0.9), 0, 0.35) }
  sketch.surface = sketch.surface.moved(22, 22).turned(-0.45 * bark)
  sketch.shape([(-4, 8), (-22, -14), (-11, -14), (4, 4)], blue)
  sketch.oval(0, 16, 12, 17, green)
  sketch.blob([(0, 26), (-14.0 - 16.0 * bark, 22.0 + 16.0 * bark), (-13, 4), (1, 12)], yellow)
  sketch.oval(5, 38, 11, 11, crimson)
  sketch.shape([(13, 35), (21, 32.0 - 7.0 * bark), (12, 30)], yellow, width: 2)
  sketch.blob([(12, 44), (22, 43), (25, 33), (14, 36)], yellow, width: 2.2)
  sketch.dot(6, 41, 4.2, color: white)
  if cue.got is none { sketch.line([(3, 41), (9, 40)], width: 1.8) } else { sketch.dot(7, 41, 2) }
}
