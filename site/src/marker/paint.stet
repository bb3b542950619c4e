// Puts a sketch's marks on a canvas.
import browser
import ./sketch { Mark }
import ./surface { Point }

// The canvas's size on the page, which is what marks are measured in. It's never 0, which no
// picture could be fitted to.
pub fn size_of(canvas: HTMLCanvasElement) -> Point {
  Point { x: F64(max(1, canvas.client_width)), y: F64(max(1, canvas.client_height)) }
}

pub fn paint(canvas: HTMLCanvasElement, marks: [Mark]) {
  pen = canvas.get_context("2d") else return

  // Marker lines gain nothing from more than two pixels to each of the page's.
  ratio = min(window.device_pixel_ratio, 2.0)
  size = size_of(canvas)
  (width, height) =
    ((size.x * ratio).to_int_clamped(1, 16_000), (size.y * ratio).to_int_clamped(1, 16_000))
  if canvas.width != width { canvas.width = width }
  if canvas.height != height { canvas.height = height }

  pen.set_transform(ratio, 0, 0, ratio, 0, 0)
  pen.clear_rect(0, 0, size.x, size.y)
  pen.line_cap = :round
  pen.line_join = :round
  for mark in marks { paint_mark(pen, mark) }
}

fn paint_mark(pen: CanvasRenderingContext2D, mark: Mark) {
  start = mark.points.first() else return
  pen.begin_path()
  pen.move_to(start.x, start.y)
  if mark.is_smooth {
    curve_through(pen, mark.points, mark.fill is not none)
  } else {
    for point in mark.points[1..] { pen.line_to(point.x, point.y) }
  }

  if mark.fill is some(color) {
    pen.close_path()
    pen.fill_style = color.css()
    pen.fill()
  }

  if mark.width > 0.0 {
    pen.line_width = mark.width
    pen.stroke_style = mark.stroke.css()
    pen.stroke()
  }
}

// A Catmull-Rom spline, which passes through each point.
fn curve_through(pen: CanvasRenderingContext2D, points: [Point], is_closed: Bool) {
  for i in 0..(if is_closed { points.size } else { points.size - 1 }) {
    (from, to) = (points[i], point_at(points, i + 1, is_closed))
    leaving = from + (to - point_at(points, i - 1, is_closed)) / 5.5
    arriving = to - (point_at(points, i + 2, is_closed) - from) / 5.5
    pen.bezier_curve_to(leaving.x, leaving.y, arriving.x, arriving.y, to.x, to.y)
  }
}

fn point_at(points: [Point], i: Int, is_closed: Bool) -> Point {
  points[if is_closed { i.floor_mod(points.size) } else { i.clamp(0, points.size - 1) }]
}
