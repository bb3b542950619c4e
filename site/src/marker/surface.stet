// A point on the canvas, in pixels from its top left corner.
pub data Point { x: F64 = 0.0, y: F64 = 0.0 }
pub Point is vector

// Something to draw on, such as a wall or the ground. It has coordinates of its own, with y upward,
// and says where they fall on the canvas. A wall bends and widens as it rises.
pub data Surface {
  origin: Point = Point {},
  across: Point = Point { x: 1.0 },
  up: Point = Point { y: -1.0 },
  bend: Point = Point {},
  flare: F64 = 0.0,
}

// A surface that faces the viewer.
pub fn upright(origin: Point, scale: F64) -> Surface { Surface { origin }.scaled(scale, scale) }

pub fn Surface.at(self, x: F64, y: F64) -> Point {
  wide = x * (1.0 + @flare * y)
  Point {
    x: @origin.x + @across.x * wide + (@up.x + @bend.x * y) * y,
    y: @origin.y + @across.y * wide + (@up.y + @bend.y * y) * y,
  }
}

// Whether its front is toward the viewer. Anything that's drawn on its back is mirrored.
pub fn Surface.is_facing(self) -> Bool { @across.y * @up.x - @across.x * @up.y > 0.0 }

// This and the next two give flat surfaces, which is near enough for something small on a wall.
pub fn Surface.moved(self, x: F64, y: F64) -> Surface {
  Surface { origin: @at(x, y), across: @across, up: @up + @bend * (2.0 * y) }
}

pub fn Surface.scaled(self, x: F64, y: F64) -> Surface {
  Surface { origin: @origin, across: @across * x, up: @up * y }
}

pub fn Surface.turned(self, radians: F64) -> Surface {
  (cos, sin) = (radians.cos(), radians.sin())
  Surface { origin: @origin, across: @across * cos + @up * sin, up: @up * cos - @across * sin }
}

// The coordinates that an upright surface has at a point of the canvas.
pub fn Surface.locate(self, point: Point) -> (F64, F64) {
  ((point.x - @origin.x) / @across.x, (point.y - @origin.y) / @up.y)
}

pub fn is_inside(point: Point, polygon: [Point]) -> Bool {
  var crossings = 0
  for i, a in polygon {
    b = polygon[(i + 1) % polygon.size]
    if (a.y > point.y) == (b.y > point.y) { continue }
    if point.x < a.x + (b.x - a.x) * (point.y - a.y) / (b.y - a.y) { crossings += 1 }
  }

  crossings % 2 == 1
}

// How far a point is from the straight line between two others.
pub fn distance_to_line(point: Point, from: Point, to: Point) -> F64 {
  (line, offset) = (to - from, point - from)
  squared = line.x * line.x + line.y * line.y
  along = if squared == 0.0 { 0.0 } else { (offset.x * line.x + offset.y * line.y) / squared }
  miss = offset - line * along.clamp(0, 1)
  miss.x.hypot(miss.y)
}

expect distance_to_line(Point { x: 5, y: 2 }, Point {}, Point { x: 9 }).is_near(2, 0.001)
expect distance_to_line(Point { x: 12, y: 4 }, Point {}, Point { x: 9 }).is_near(5, 0.001)
expect upright(Point { x: 10, y: 10 }, 2).moved(1, 0).at(2, 3) == Point { x: 16, y: 4 }
expect Surface {}.is_facing() and not Surface {}.scaled(-1, 1).is_facing()
