// An unsteady hand. The same seed always shakes in the same way, so that a drawing holds still from
// one frame to the next.
import random

// A point in a surface's own coordinates.
pub type Xy = (F64, F64)

const shakes: List<F64> = make_shakes()

fn make_shakes() -> List<F64> {
  var generator = random.new(7)
  List.filled_by(1009, _ => generator.float() * 2.0 - 1.0)
}

pub type Hand { next: Int }

pub fn Hand.new(seed: Int) -> Hand { Hand { next: (seed * 97).floor_mod(shakes.size) } }

// A number from -size to size.
pub fn Hand.shake(edit self, size: F64) -> F64 {
  @next = (@next + 1) % shakes.size
  shakes[@next] * size
}

pub fn Hand.nudge(edit self, points: [Xy], size: F64) -> List<Xy> {
  points.map(((x, y)) => (x + @shake(size), y + @shake(size)))
}

// Goes from corner to corner, and strays further on a long stretch than on a short one.
pub fn Hand.trace(edit self, corners: [Xy], is_closed: Bool) -> List<Xy> {
  var points = List<Xy>()
  for i, (x, y) in corners {
    (next_x, next_y) = corners.get(i + 1) else (if is_closed { corners[0] } else { (x, y) })
    length = (next_x - x).abs() + (next_y - y).abs()
    steps = (length / 26.0).to_int_clamped(1, 40)
    size = min(2.0, length / 32.0)
    for step in 0..steps {
      share = F64(step) / F64(steps)
      points.push(
        (x + (next_x - x) * share + @shake(size), y + (next_y - y) * share + @shake(size))
      )
    }
  }

  points
}

// How far up a point is, measured across the slant of a scribble.
fn level(point: Xy) -> F64 { point.1 * 0.85 - point.0 * 0.53 }

// One zigzag that colors in a convex outline, and doesn't quite keep inside it.
pub fn Hand.scribble(edit self, outline: [Xy], spacing: F64) -> List<Xy> {
  levels = outline.map(level)
  highest = levels.max() else return []
  var height = (levels.min() else highest) + spacing, points = List<Xy>()
  while height < highest {
    ends = crossings(outline, height)
    end = if points.size % 2 == 0 { ends.min() } else { ends.max() }
    if end is some((x, y)) {
      inward = if points.size % 2 == 0 { 0.5 } else { -0.5 }
      points.push((x + spacing * (inward + @shake(0.75)), y + @shake(spacing * 0.6)))
    }

    height += spacing * (1.0 + @shake(0.4))
  }

  points
}

fn crossings(outline: [Xy], height: F64) -> List<Xy> {
  var found = List<Xy>()
  for i, a in outline {
    b = outline[(i + 1) % outline.size]
    if (level(a) > height) == (level(b) > height) { continue }
    share = (height - level(a)) / (level(b) - level(a))
    found.push((a.0 + (b.0 - a.0) * share, a.1 + (b.1 - a.1) * share))
  }

  found
}
