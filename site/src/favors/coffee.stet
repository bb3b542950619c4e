// Mrs. Bellini pours the coffee.
import ../figures/person { Look, arm, lean_out }
import ../marker/colors { blue, brown, olive, pink, slate, white }
import ../marker/sketch { Sketch }
import ../marker/wobble { Xy }
import ../picture/easing { blend, cycle, ease, ramp }
import ./act { Act, lob }

const look = Look { skin: olive, shirt: white, hair: :curls, hair_color: brown }
const spout: Xy = (79, 58)

pub fn draw(edit sketch: Sketch, act: Act) {
  sill = sketch.surface
  stream(edit sketch, act)
  if 0.0 < act.since < 1.7 { splash(edit sketch, act) }
  if act.since > 1.7 and act.receiver != :trombonist and not act.build_up.has_flown() {
    steam(edit sketch, act)
  }

  tip = ease(act.since, -1.3, -0.6) * ease(act.since, 1.9, 1.3)
  hand = (blend(42, 48, tip), blend(24, 60, tip))
  arm(edit sketch, look, hand)
  sketch.surface = sill.moved(hand.0, hand.1).turned(-0.5 * tip)
  pot(edit sketch)
  sketch.surface = sill
  lean_out(edit sketch, look, if act.is_smitten { :delighted } else { :dozing }, act.seconds)
  for (x, y) in [(-20.0, 13.0), (-6.0, 25.0), (9.0, 25.0)] {
    sketch.oval(x, y, 4.5, 4.5, pink, width: 2)
  }
}

fn pot(edit sketch: Sketch) {
  sketch.tube([(18, -6), (24, 3), (28, 13)], blue, 3.5)
  sketch.shape([(2, -14), (22, -14), (18, 14), (6, 14)], blue)
  sketch.dot(12, 17, 3)
  sketch.dot(12, -3, 3.5, color: white)
}

fn stream(edit sketch: Sketch, act: Act) {
  (front, back) = (ramp(act.since, -0.6, 0), ramp(act.since, 1.3, 1.7))
  if front <= back { return }
  points = List.filled_by(7, i => lob(spout, act.target, 26, blend(back, front, F64(i) / 6.0)))
  sketch.tube(points, brown, 4.5)
}

fn splash(edit sketch: Sketch, act: Act) {
  for i in 0..5 {
    fall = (act.target.0 + F64(i * 2 % 5) * 11.0 - 26.0, act.target.1 - 6.0)
    (x, y) = lob(act.target, fall, 16, cycle(act.since * 2.0, i, 5))
    sketch.dot(x, y, 2.2, color: brown)
  }
}

fn steam(edit sketch: Sketch, act: Act) {
  sway = 3.0 * (act.seconds * 3.0).sin()
  for offset in [-9.0, 0.0] {
    (x, y) = (act.target.0 + offset, act.target.1 + 6.0)
    sketch.curve(
      [(x, y), (x + sway, y + 7.0), (x - sway, y + 14.0), (x, y + 21.0)],
      color: slate,
      width: 1.8,
    )
  }
}
