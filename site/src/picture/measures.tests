// The tests' own ruler. The picture doesn't use it, so that one slip can't mislead both.
import ../marker/sketch { Mark }
import ../marker/surface { Point, is_inside }

pub fn points_of(marks: [Mark]) -> List<Point> { marks.flat_map(mark => mark.points) }

// The width and the height of the box round some points.
pub fn extent_of(points: [Point]) -> Point {
  (xs, ys) = (points.map(it => it.x).sorted(), points.map(it => it.y).sorted())
  Point { x: xs[xs.size - 1] - xs[0], y: ys[ys.size - 1] - ys[0] }
}

pub fn middle_of(points: [Point]) -> Point {
  Point { x: points.sum(it => it.x), y: points.sum(it => it.y) } / F64(points.size)
}

pub fn distance(a: Point, b: Point) -> F64 { (a.x - b.x).hypot(a.y - b.y) }

pub fn distance_to_edge(point: Point, from: Point, to: Point) -> F64 {
  (edge, offset) = (to - from, point - from)
  along = (offset.x * edge.x + offset.y * edge.y) / (edge.x * edge.x + edge.y * edge.y)
  miss = if from == to { offset } else { offset - edge * along.clamp(0, 1) }
  miss.x.hypot(miss.y)
}

fn distances(points: [Point], shape: [Point]) -> List<F64> {
  if points.any(point => is_inside(point, shape)) { return [0] }
  points.flat_map(point => {
    List.filled_by(shape.size, i => distance_to_edge(point, shape[i], shape[(i + 1) % shape.size]))
  })
}

// Shapes this near look as if they touch, since their outlines are fat. A head is 36 across.
pub const touching = 6.0

pub fn touches(outline: [Point], marks: [Mark]) -> Bool {
  marks.any(mark => {
    (distances(outline, mark.points) + distances(mark.points, outline)).any(gap => gap <= touching)
  })
}

pub fn overlaps(one: Mark, other: Mark) -> Bool {
  one.points.any(point => other.covers(point)) or other.points.any(point => one.covers(point))
}
