// The cat, wherever it has been flung.
import math { pi }
import ../favors/cat { biscuit, legs }
import ../figures/fixtures { chimney_pot }
import ../figures/props { burst, star }
import ../figures/spots { cat_middle, chimney_mouth }
import ../marker/colors { crimson, green, orange, slate }
import ../marker/sketch { Sketch }
import ../marker/wobble { Xy }
import ../picture/easing { blend, ease, hump, pop }
import ../rules/cast { Resident }

pub fn draw(edit sketch: Sketch, receiver: Resident, spot: Xy, since: F64) {
  match receiver {
    :banker => on_the_tie(edit sketch, since)
    :chimney => down_the_chimney(edit sketch, spot, since)
    :granny => on_the_cushion(edit sketch, since)
    else => on_the_perch(edit sketch, spot, since)
  }
}

fn on_the_tie(edit sketch: Sketch, since: F64) {
  pull = pop(since, 0, 0.5)
  length = 10.0 + 14.0 * pull
  sketch.surface = sketch.surface.moved(blend(36, 58, pull), blend(36, 10, pull))
    .turned(0.6 + 0.15 * (since * 4.0).sin())
  sketch.shape(
    [(-2, 0), (2, 0), (6, -length), (0, -length - 8.0), (-6, -length)],
    crimson,
    width: 2,
  )
  for x in [-10.0, 10.0] {
    sketch.tube(
      [(x * 1.5, -length - 24.0), (x * 1.5, -length - 8.0), (x * 0.3, 2.0 - length)],
      orange,
      3,
    )
  }

  sketch.surface = sketch.surface.moved(26, -length - 36.0).turned(pi / 2.0)
  biscuit(edit sketch, orange, true, since)
}

fn down_the_chimney(edit sketch: Sketch, spot: Xy, since: F64) {
  burst(edit sketch, chimney_mouth, 12, slate, since)
  rump = spot.1 - 10.0 * ease(since, 0, 0.2)
  sketch.tube([(0, rump + 10.0), (3.0 * (since * 5.0).sin(), rump + 40.0)], orange, 8)
  for side in [-1.0, 1.0] {
    kick = 6.0 * side * (since * 13.0).sin()
    sketch.tube(
      [(8.0 * side, rump + 6.0), (19.0 * side, rump + 11.0), (24.0 * side, rump + 22.0 + kick)],
      orange,
      4,
    )
  }

  sketch.oval(0, rump, 14, 16, orange)
  sketch.line([(-7, rump + 2.0), (7, rump + 3.0)], width: 2)

  // The pot is drawn again, in front of it.
  chimney_pot(edit sketch)
}

fn on_the_cushion(edit sketch: Sketch, since: F64) {
  bounce = 6.0 * ease(since, 0.1, 0) + 12.0 * hump(since, 0.1, 0.5)
  sketch.surface = sketch.surface.moved(66, 12.0 + bounce).scaled(-1, 1)
  biscuit(edit sketch, orange, since < 0.5, since)

  // It's still giddy.
  for i in 0..3 {
    angle = since * 4.0 + 2.1 * F64(i)
    star(edit sketch, 19.0 * angle.cos(), 23.0 + 4.0 * angle.sin(), 6)
  }
}

fn on_the_perch(edit sketch: Sketch, spot: Xy, since: F64) {
  burst(edit sketch, spot, 5, green, since)
  sketch.surface = sketch.surface.moved(spot.0 - 7.0 * ease(since, 0, 0.2), spot.1 - cat_middle)
    .turned(0.14 * (since * 5.0).sin())
  legs(edit sketch, 0)
  biscuit(edit sketch, orange, true, since)
}
