// Pip sends the cat over on a plank.
import ../figures/fixtures { spin }
import ../figures/person { Look, arm, lean_out }
import ../marker/colors { Color, cocoa, crimson, orange, soot, tan, white, yellow }
import ../marker/sketch { Sketch, ring }
import ../marker/wobble { Xy }
import ../picture/easing { ease, ramp }
import ./act { Act, lob }

const look = Look { skin: cocoa, shirt: yellow, hair: :bun, hair_color: soot, nose: 3 }
const plank_start: Xy = (-4, 0)

// The plank is about this long when it spans the narrowest alley.
const least_span = 160.0

pub fn draw(edit sketch: Sketch, act: Act) {
  sill = sketch.surface
  sketch.surface = sill.scaled(0.84, 0.84)
  arm(edit sketch, look, (36, 8))
  lean_out(edit sketch, look, :dozing, act.seconds)
  sketch.surface = sill
  sketch.tube([plank_start, plank_end(act)], tan, 5)
  if act.build_up.has_flown() { return }

  (x, y) = whereabouts(act)
  has_landed = act.since > 0.0
  width = if has_landed and act.receiver == :weathercock {
    spin(act.since, act.build_up)
  } else {
    1.0
  }

  sketch.surface = sill.moved(x, y).scaled(width, 1).moved(-20.0 * act.build_up.level, 0)
  soot_share = if act.receiver == :chimney { ramp(act.since, 0.1, 0.5) } else { 0.0 }
  stride = if -1.7 < act.since < 0.0 { (act.since * 15.0).sin() } else { 0.0 }
  is_upset = has_landed and act.receiver is :chimney | :weathercock | :parrot
  if has_landed and not is_upset {
    sketch.surface = sketch.surface.moved(0, -7).scaled(-1, 1)
  } else {
    legs(edit sketch, stride)
  }

  biscuit(edit sketch, orange.mixed(soot, soot_share), is_upset, act.seconds)
}

fn slide(act: Act) -> F64 { ease(act.since, -2.3, -1.6) }

fn plank_end(act: Act) -> Xy {
  lob((84, 0), (act.far_sill.0 - 8.0, act.far_sill.1), 0, slide(act))
}

// Where paws go, at a distance from the plank's start, or if it's negative, from its end.
fn on_plank(act: Act, distance: F64) -> Xy {
  end = plank_end(act)
  length = (end.0 - plank_start.0).hypot(end.1 - plank_start.1)

  // Seen from one end, the plank looks shorter than it is, and so do distances along it.
  along = distance / max(length, least_span * slide(act))
  (x, y) = lob(plank_start, end, 0, if along < 0.0 { 1.0 + along } else { along })
  (x, y + 4.0)
}

// The cat walks most of the plank, and then hops on to whatever is at the end of it.
fn whereabouts(act: Act) -> Xy {
  edge = on_plank(act, -84)
  if act.since < -0.4 {
    return lob(on_plank(act, 62), edge, 0, ramp(act.since, -1.7, -0.4))
  }

  if act.receiver == :parrot and act.since > 0.0 {
    return lob(act.target, on_plank(act, -114), 55, ramp(act.since, 0.15, 0.8))
  }

  lob(edge, act.target, 24, ramp(act.since, -0.4, 0))
}

pub fn legs(edit sketch: Sketch, stride: F64) {
  for i, x in [-12.0, -6.0, 6.0, 12.0] {
    sketch.line([(x, 12), (x + stride * (if i % 2 == 0 { 5.0 } else { -5.0 }), 1)], width: 4)
  }
}

pub fn biscuit(edit sketch: Sketch, fur: Color, is_upset: Bool, seconds: F64) {
  if is_upset {
    sketch.tube([(-14, 20), (-19, 46)], fur, 8)
    (tips, roots) = (ring(0, 20, 24, 18, 22), ring(0, 20, 16, 11, 22))
    sketch.shape(
      List.filled_by(22, i => if i % 2 == 0 { tips[i] } else { roots[i] }),
      fur,
      width: 2.2,
    )
  } else {
    sketch.tube([(-14, 17), (-25, 25), (-23.0 + 5.0 * (seconds * 2.5).sin(), 39)], fur, 4)
    sketch.oval(0, 17, 19, 10.5, fur)
    for x in [-9.0, -2.0] { sketch.line([(x, 26), (x + 1.0, 19)], width: 2) }
  }

  sketch.surface = sketch.surface.moved(17, 27)
  sketch.shape([(-11, 3), (-10, 17), (0, 7), (10, 17), (11, 3)], fur, width: 2.4)
  sketch.oval(0, 0, 12, 10, fur, width: 2.4)
  for x in [-5.0, 5.0] {
    if is_upset {
      sketch.dot(x, 2, 4.2, color: white)
      sketch.dot(x, 2, 1.4)
    } else {
      sketch.curve([(x - 2.6, 2.5), (x, 0.5), (x + 2.6, 2.5)], width: 1.7)
    }

    sketch.line([(x * 3.6, 0), (x * 1.5, -4), (x * 3.5, -7)], width: 1.2)
  }

  sketch.dot(0, -3.5, 1.9, color: crimson)
}
