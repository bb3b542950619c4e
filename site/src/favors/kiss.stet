// Dolores leans out for a kiss, as far as it takes.
import ../figures/person { Look }
import ../marker/colors { orange, peach, plum, white }
import ../marker/sketch { Sketch }
import ../marker/wobble { Xy }
import ../picture/easing { ease, hump }
import ./act { Act, lob }

const look = Look { skin: peach, shirt: plum, hair: :bun, hair_color: orange, nose: 3.5 }
const resting: Xy = (24, 50)

pub fn draw(edit sketch: Sketch, act: Act) {
  (target_x, target_y) = act.target
  if act.since > 0.0 {
    (behind, above) = lipstick_offset(act)
    person.lips(edit sketch, target_x + behind, target_y + above)
  }

  if 0.0 < act.since < 2.0 {
    person.heart(
      edit sketch,
      target_x - 4.0,
      target_y + 26.0 + 14.0 * act.since,
      hump(act.since, 0, 2),
    )
  }

  lean = ease(act.since, -1.4, 0) * ease(act.since, 3.2, 1.9)
  (x, y) = lob(resting, (target_x - 23.0, target_y + 10.0), 8, lean)
  body(edit sketch, (x - 8.0, y - 18.0), lean)
  sketch.surface = sketch.surface.moved(x, y + (act.seconds * 1.7).sin())
  person.head(edit sketch, look, if act.since > 2.2 { :dozing } else { :puckered })
  if act.since > 0.0 and act.receiver == :cactus { spines(edit sketch) }
}

// The print is left where it will show, which is a little way from the spot that she kissed.
fn lipstick_offset(act: Act) -> Xy {
  match act.receiver {
    :cactus => (7, -1)
    :bulldog => (33, 9)
    else => (24, -1)
  }
}

fn body(edit sketch: Sketch, shoulder: Xy, lean: F64) {
  spine = List.filled_by(8, i => lob((2, 12), shoulder, -9.0 * lean, F64(i) / 7.0))
  sketch.tube(spine, look.shirt, 25.0 - 5.0 * lean)
  for i, (x, y) in spine {
    sketch.dot(x, y + (if i % 2 == 0 { 3.5 } else { -3.5 }), 2.2, color: white)
  }

  (x, y) = shoulder
  sketch.tube([(x, y - 3.0), (x - 5.0, y - 17.0), (x + 10.0, y - 19.0)], look.shirt, 6)
  sketch.oval(x + 12.0, y - 18.0, 4.5, 4.5, look.skin, width: 2.4)
}

fn spines(edit sketch: Sketch) {
  for y in [-16.0, -10.0, -3.0] {
    sketch.line([(14, y), (30, y * 1.5 + 4.0)], color: colors.green * 0.6, width: 1.6)
  }
}
