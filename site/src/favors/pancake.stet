// Chef Bruno flips a pancake.
import math { pi }
import ../figures/person { Look, arm, lean_out }
import ../marker/colors { brown, peach, soot, tan, white, yellow }
import ../marker/sketch { Sketch }
import ../picture/easing { hump, ramp }
import ./act { Act, lob }

const look = Look { skin: peach, shirt: white, hair: :bald, hair_color: brown, nose: 6.5 }

pub fn draw(edit sketch: Sketch, act: Act) {
  sill = sketch.surface
  pan = 22.0
    + 2.0 * (act.seconds * 5.0).sin()
    - 12.0 * hump(act.since, -1.7, -1.2)
    + 16.0 * hump(act.since, -1.2, -0.7)
  sketch.line([(44, pan), (58, pan)], width: 5)
  sketch.shape([(56, pan + 3.0), (92, pan + 3.0), (87, pan - 5.0), (61, pan - 5.0)], soot)
  arm(edit sketch, look, (44, pan))
  lean_out(edit sketch, look, if act.is_smitten { :delighted } else { :dozing }, act.seconds)
  person.mustache(edit sketch, brown)
  sketch.blob([(-13, 19), (-23, 26), (-12, 33), (-2, 35), (8, 32), (19, 27), (10, 19)], white)
  sketch.box(-14, 13, 11, 20, white)

  flight = ramp(act.since, -1.2, 0)
  (x, y) = lob((74, pan + 6.0), act.target, 85, flight)

  // It sticks to a face, and lies flat on anything else.
  turns = if act.receiver == :sweetheart { 3.5 } else { 4.0 }
  sketch.surface = sill.moved(x, y).turned(-turns * pi * flight)
  pancake(edit sketch, act)
}

fn pancake(edit sketch: Sketch, act: Act) {
  left = if act.receiver == :bulldog { ramp(act.since, 1.6, 0.6) } else { 1.0 }
  if left == 0.0 { return }
  if act.receiver == :sweetheart and act.since > 0.0 {
    sketch.oval(5, -6, 21, 14, tan.mixed(yellow, 0.4))
  } else {
    sketch.oval(0, 0, 19.0 * left, 5.5, tan.mixed(yellow, 0.4), width: 2.4)
  }

  is_turning = act.receiver == :gramophone and not act.build_up.has_flown()
  butter = if is_turning { 11.0 * (max(act.since, 0.0) * 6.0).sin() } else { 0.0 }
  sketch.box(butter - 4.0, 2, butter + 4.0, 8, colors.lamplight, width: 1.6)
}
