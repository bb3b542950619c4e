// Miss Tuck lowers a top hat from a fishing rod.
import math { pi }
import ../figures/fixtures { spin }
import ../figures/person { Look, arm, lean_out }
import ../marker/colors {
  brown, crimson, gray, green, mint, olive, pink, slate, soot, white, yellow,
}
import ../marker/sketch { Sketch }
import ../marker/wobble { Xy }
import ../picture/easing { ease, hump, pop }
import ./act { Act, lob }

const look = Look { skin: olive, shirt: mint, hair: :bun, hair_color: crimson, nose: 3.5 }
const hand: Xy = (44, 26)

pub fn draw(edit sketch: Sketch, act: Act) {
  sill = sketch.surface
  cast = ease(act.since, -1.5, 0)
  rod(edit sketch, hat_place(act, cast * ease(act.since, 1.5, 0.3)))
  arm(edit sketch, look, hand)
  lean_out(edit sketch, look, if act.is_smitten { :delighted } else { :dozing }, act.seconds)
  if act.build_up.has_flown() { return }

  (x, y) = hat_place(act, cast)
  landed = max(act.since, 0.0)
  sketch.surface = sill.moved(x, y)
  match act.receiver {
    // It's raised twice, and then it sticks.
    :chimney => sketch.surface = sketch.surface.moved(
      0,
      30.0 * hump(min(landed, 3.0).floor_mod(1.5), 0.3, 1.4),
    ).turned(0.15 * act.build_up.rattle(act.seconds))
    :weathercock =>
      sketch.surface = sketch.surface.moved(-13.0 * cast * spin(landed, act.build_up), 2)
    :magician => {
      if landed > 0.3 { rabbit(edit sketch, pop(landed, 0.3, 0.9)) }
      sketch.surface = sill.moved(x, y).turned(pi * ease(act.since, -0.3, 0))
    }
    else => {}
  }

  top_hat(edit sketch, act.build_up.level)
}

fn hat_place(act: Act, cast: F64) -> Xy { lob((86, 8), act.target, 45, cast) }

fn rod(edit sketch: Sketch, hook: Xy) {
  (x, y) = hook
  tip = (x - 4.0, max(y + 48.0, 84.0))
  sketch.line([tip, (x, y + 29.0)], width: 1.3)
  sketch.curve([hand, lob(hand, tip, 12, 0.5), tip], color: brown, width: 3.6)
}

pub fn top_hat(edit sketch: Sketch, grime: F64) {
  sketch.shape([(-12, 0), (12, 0), (15, 30), (-15, 30)], soot)
  sketch.line([(-10, 7), (10, 7)], color: crimson.mixed(slate, 0.6 * grime), width: 5)
  if grime > 0.0 {
    for (x, y) in [(-7.0, 23.0), (5.0, 16.0), (9.0, 29.0)] {
      sketch.dot(x, y, 4.5 * grime, color: slate.mixed(gray, 0.4))
    }
  }

  sketch.curve([(-22, 3), (0, -1), (22, 3)], width: 5)
}

fn rabbit(edit sketch: Sketch, height: F64) {
  sketch.surface = sketch.surface.scaled(height, height)
  for (x, y, petals) in [(-36.0, 16.0, crimson), (-34.0, 30.0, yellow), (-22.0, 36.0, pink)] {
    sketch.line([(-8, 2), (x, y)], color: green * 0.7)
    sketch.oval(x, y, 6.5, 6.5, petals, width: 2)
    sketch.dot(x, y, 1.6)
  }

  for x in [-4.0, 6.0] { sketch.tube([(x, 18), (x * 1.6, 37)], white, 5) }
  sketch.oval(0, 11, 12, 11, white, width: 2.4)
  for x in [-6.0, 3.0] { sketch.dot(x, 13, 1.5) }
  sketch.dot(-2, 8, 2, color: pink)
}
