// Figaro reaches over with a shaving brush on a pair of lazy tongs.
import ../figures/person { Look, arm, lean_out }
import ../marker/colors { crimson, olive, soot, tan, white }
import ../marker/sketch { Sketch }
import ../marker/wobble { Xy }
import ../picture/easing { ease, hump, pop }
import ./act { Act, lob }

const look = Look { skin: olive, shirt: white, hair: :short, hair_color: soot, nose: 6 }
const hand: Xy = (44, 24)
const foam: List<Xy> = [(10, 1), (-7, 2), (7, -6), (-3, -6), (1, 3)]

pub fn draw(edit sketch: Sketch, act: Act) {
  sill = sketch.surface
  lather(edit sketch, act)

  reach = ease(act.since, -1.3, 0) * ease(act.since, 3.1, 2.1)
  swirl = 6.0 * hump(act.since, 0, 2.1)
  goal = (
    act.target.0 - 26.0 + swirl * (act.since * 15.0).cos(),
    act.target.1 + swirl * (act.since * 15.0).sin(),
  )
  end = lob((66, 26), goal, 0, reach)
  tongs(edit sketch, end, 11.0 - 4.0 * reach)
  sketch.surface = sill.moved(end.0, end.1)
  sketch.tube([(0, 0), (9, 0)], crimson, 6)
  sketch.shape([(11, 4), (24, 8), (24, -8), (11, -4)], tan, width: 2.2)
  sketch.oval(25, 0, 5, 9, white, width: 2)

  sketch.surface = sill
  arm(edit sketch, look, hand)
  lean_out(edit sketch, look, :dozing, act.seconds)
  person.mustache(edit sketch, soot)
}

fn tongs(edit sketch: Sketch, end: Xy, spread: F64) {
  for side in [-spread, spread] {
    joints = List.filled_by(8, i => {
      (x, y) = lob(hand, end, 0, F64(i) / 7.0)
      (x, y + (if i is 0 | 7 { 0.0 } else if i % 2 == 0 { side } else { -side }))
    })

    sketch.line(joints, width: 2.4)
  }
}

fn lather(edit sketch: Sketch, act: Act) {
  // Foam hangs from a chin, but it piles up in anything else.
  rise = if act.receiver is :captain | :bust { 0.0 } else { 8.0 }
  for i, (x, y) in foam {
    size = 8.0 * pop(act.since, 0.3 * F64(i), 0.3 * F64(i) + 0.4) * (1.0 - act.build_up.level)
    if size > 0.0 {
      sketch.oval(act.target.0 + x, act.target.1 + y + rise, size, size * 0.85, white, width: 1.8)
    }
  }
}
