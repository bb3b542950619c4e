// A drawing in fat, wobbly marker. It's only a list of marks, so a test can read it.
import math { tau }
import ./colors { Color, ink, paper }
import ./surface { Point, Surface, distance_to_line, is_inside }
import ./wobble { Hand, Xy }

pub data Mark {
  points: List<Point>,
  is_smooth: Bool,
  // A mark with a fill is a closed shape, and any other is an open line.
  fill: Color?,
  stroke: Color,
  width: F64,
}

// Whether a point is on the mark's fill or its line. A curve is taken to run straight from each of
// its points to the next.
pub fn Mark.covers(self, point: Point) -> Bool {
  if @fill is not none and is_inside(point, @points) { return true }
  for i in 0..(if @fill is none { @points.size - 1 } else { @points.size }) {
    next = @points[(i + 1) % @points.size]
    if distance_to_line(point, @points[i], next) <= @width / 2.0 { return true }
  }

  false
}

const usual_width = 2.8

pub type Sketch {
  pub readonly marks: List<Mark> = [],
  // What the next marks are drawn on.
  pub surface: Surface = Surface {},
  // How many pixels wide a line of width 1 is.
  pub scale: F64,
  // How far colors are dimmed toward night, and faded toward bare paper, each from 0 to 1.
  pub darkness: F64 = 0.0,
  pub haze: F64 = 0.0,
  hand: Hand = Hand(0),
  tracing: Int,
}

// Each tracing wobbles differently, and showing a few in turn makes the lines quiver.
pub fn Sketch.new(scale: F64, tracing: Int = 0) -> Sketch { Sketch { scale, tracing } }

// Starts on a new subject, whose wobble then doesn't depend on what was drawn before it. A steady
// one is the same in every tracing, since a large area that quivers is tiring to look at.
pub fn Sketch.begin(edit self, surface: Surface, seed: Int, is_steady: Bool = false) {
  @surface = surface
  @hand = Hand(seed * 3 + (if is_steady { 0 } else { @tracing }))
}

pub fn Sketch.line(edit self, corners: [Xy], color: Color = ink, width: F64 = usual_width) {
  @add(@hand.trace(corners, false), false, none, color, width)
}

pub fn Sketch.curve(edit self, points: [Xy], color: Color = ink, width: F64 = usual_width) {
  @add(@hand.nudge(points, 0.45), true, none, color, width)
}

// A thick curve with an outline, such as an arm.
pub fn Sketch.tube(edit self, points: [Xy], color: Color, width: F64) {
  @curve(points, width: width + 2.0 * usual_width - 0.6)
  @curve(points, color: color, width: width)
}

pub fn Sketch.dot(edit self, x: F64, y: F64, radius: F64, color: Color = ink) {
  @add([(x, y), (x + 0.1, y)], false, none, color, 2.0 * radius)
}

// A shape with corners. Here and below, a width of 0 leaves out the outline.
pub fn Sketch.shape(edit self, corners: [Xy], color: Color, width: F64 = usual_width) {
  @add(@hand.trace(corners, true), false, color, ink, width)
}

pub fn Sketch.blob(edit self, points: [Xy], color: Color, width: F64 = usual_width) {
  @add(@hand.nudge(points, 0.55), true, color, ink, width)
}

pub fn Sketch.oval(
  edit self,
  x: F64,
  y: F64,
  wide: F64,
  high: F64,
  color: Color,
  width: F64 = usual_width,
) {
  @blob(ring(x, y, wide, high, 8), color, width: width)
}

pub fn Sketch.box(
  edit self,
  left: F64,
  bottom: F64,
  right: F64,
  top: F64,
  color: Color,
  width: F64 = usual_width,
) {
  @shape([(left, bottom), (right, bottom), (right, top), (left, top)], color, width: width)
}

pub fn Sketch.scribble(edit self, outline: [Xy], color: Color, nib: F64) {
  @add(@hand.scribble(outline, nib * 1.02), false, none, color, nib)
}

// A large shape, which is washed in a pale tint, scribbled over and then outlined.
pub fn Sketch.color_in(edit self, corners: [Xy], color: Color, nib: F64 = 6.0, width: F64 = 5.6) {
  @shape(corners, color.mixed(paper, 0.5), width: 0)
  @scribble(corners, color, nib)
  @line(corners + [corners[0]], width: width)
}

// Points that are evenly spaced round an ellipse.
pub fn ring(x: F64, y: F64, wide: F64, high: F64, count: Size) -> List<Xy> {
  List.filled_by(count, i => {
    angle = tau * F64(i) / F64(count)
    (x + wide * angle.cos(), y + high * angle.sin())
  })
}

fn Sketch.add(edit self, points: [Xy], is_smooth: Bool, fill: Color?, stroke: Color, width: F64) {
  @marks.push(Mark {
    points: points.map(((x, y)) => @surface.at(x, y)),
    is_smooth,
    fill: fill.map(color => @lit(color)),
    stroke: @lit(stroke),
    width: width * @scale,
  })
}

fn Sketch.lit(self, color: Color) -> Color {
  moonlit = Color { r: color.r * 0.62, g: color.g * 0.64, b: color.b * 0.8 + 8.0 }
  color.mixed(moonlit, @darkness).mixed(paper, @haze)
}
