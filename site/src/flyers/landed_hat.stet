// The sooty hat, wherever it has come down.
import math { pi }
import ../favors/hat { top_hat }
import ../figures/props { burst, fumes, star }
import ../figures/spots { hat_middle }
import ../marker/colors { gray, orange, slate, soot, white }
import ../marker/sketch { Sketch }
import ../marker/wobble { Xy }
import ../picture/easing { blend, cycle, ease, pop }
import ../rules/cast { Resident }

pub fn draw(edit sketch: Sketch, receiver: Resident, spot: Xy, since: F64) {
  sill = sketch.surface
  settled = ease(since, 0, 0.2)
  match receiver {
    :banker => {
      fumes(edit sketch, (25, 96), (14, 44), 10, since)
      sketch.surface = sill.moved(blend(spot.0, 23, settled), 62)
    }
    :granny => {
      burst(edit sketch, (64, 24), 9, slate, since)
      fumes(edit sketch, (72, 50), (58, 4), 10, since)
      sketch.surface = sill.moved(blend(spot.0, 70, settled), 19)
    }
    :magician => {
      conjure(edit sketch, since)
      sketch.surface = sill.moved(spot.0, spot.1 + hat_middle).turned(pi)
    }
    else => {
      forecast(edit sketch, since)
      sketch.surface = sill.moved(spot.0, blend(spot.1 - hat_middle, 46, settled))
        .turned(-0.3 * settled + 0.1 * (since * 9.0).sin())
    }
  }

  top_hat(edit sketch, 1)
}

fn conjure(edit sketch: Sketch, since: F64) {
  sill = sketch.surface
  burst(edit sketch, (64, 44), 13, gray, since)
  out = ease(since, 0.3, 1.1)
  if out == 0.0 { return }
  for i, (x, y) in [(104.0, 52.0), (140.0, 34.0), (112.0, 8.0)] {
    beat = since * 11.0 + F64(2 * i)
    sketch.surface = sill.moved(blend(64, x, out), blend(46, y, out) + 3.0 * beat.cos())
    star(edit sketch, 22, 16, out * (5.0 + 2.0 * (beat / 2.0).sin()))
    dove(edit sketch, beat.sin())
  }
}

fn dove(edit sketch: Sketch, flap: F64) {
  sketch.shape([(12, 6), (19, 4), (12, 1)], orange, width: 1.6)
  sketch.blob([(-19, 5), (-6, 3), (8, 9), (13, 4), (4, -6), (-9, -4)], white, width: 2.2)
  sketch.shape([(-5, 2), (-9, 13.0 + 7.0 * flap), (4, 3)], gray, width: 2)
  sketch.dot(8, 5, 1.3)
}

fn forecast(edit sketch: Sketch, since: F64) {
  size = pop(since, 0.3, 0.9)
  if size <= 0.0 { return }
  for i in 0..6 {
    (x, y) = (F64(i * 11 - 38), 104.0 - 44.0 * cycle(since * 1.3, i * 5, 7))
    sketch.line([(x, y), (x - 1.0, y - 7.0)], color: soot, width: 2.8 * size)
  }

  for (x, y) in [(-30.0, 112.0), (10.0, 112.0), (-10.0, 118.0)] {
    sketch.oval(x, y, 17.0 * size, 12.0 * size, slate, width: 1.8)
  }
}
