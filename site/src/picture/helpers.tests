// How tests set up a scene, and find things among its marks. measures.tests then measures those.
import ../marker/colors { orange, plum, sky, soot, white }
import ../marker/sketch { Mark, Sketch }
import ../marker/surface { Point }
import ../rules/cast { Favor, Resident }
import ../rules/knock_ons { KnockOn }
import ../rules/yard { Block, Yard }
import ./camera { Camera, Lens }
import ./measures { extent_of, middle_of, overlaps, points_of }
import ./scene { Scene }

// A close shot shows at least this much on any canvas, and here a pixel is a unit.
pub const close_frame = Point { x: 370, y: 335 }

// A morning at one pixel to each unit of the courtyard, so that tests can measure its marks.
pub fn morning_scene(yard: Yard, ms: Size, degrees: Int) -> Scene {
  lens = Lens(Camera { turn: F64(degrees).to_radians() }, Point { x: 900, y: 700 })
  Scene { yard, lens: Lens { ..lens, scale: 1 }, morning_ms: ms }
}

pub type Part = block(Block) | resident(Resident) | favor(Favor) | flyer(KnockOn)

// The marks that a scene makes for one of its parts. A favor's include its sender.
pub fn marks_of(scene: Scene, part: Part) -> List<Mark> {
  var sketch = Sketch(1.0)
  for layer in scene.layers() {
    is_wanted = match layer.subject {
      :block(block) => part == :block(block)
      :resident(_, resident) => part == :resident(resident)
      :favor(_, favor) => part == :favor(favor)
      :flyer(_, flight) => part == :flyer(flight.knock_on)
      :flower(_) => false
    }

    if is_wanted { scene.draw_layer(edit sketch, layer) }
  }

  sketch.marks
}

// A sender is drawn along with their favor.
pub fn marks_of_figure(scene: Scene, resident: Resident) -> List<Mark> {
  match Favor.all.first_where(favor => favor.sender == resident) {
    some(favor) => marks_of(scene, :favor(favor))
    none => marks_of(scene, :resident(resident))
  }
}

// The marks of a knock-on's source, and of the favor that sets it off.
pub fn marks_of_mishap(scene: Scene, knock_on: KnockOn) -> List<Mark> {
  marks_of(scene, :resident(knock_on.source)) + marks_of(scene, :favor(knock_on.favor))
}

// The marks of everyone who's out this morning, and of what they send.
fn marks_of_cast(scene: Scene) -> List<Mark> {
  var sketch = Sketch(1.0)
  for layer in scene.layers() {
    if layer.subject is not :block(_) | :flower(_) { scene.draw_layer(edit sketch, layer) }
  }

  sketch.marks
}

pub fn marks_of_speech(scene: Scene) -> List<Mark> {
  var sketch = Sketch(1.0)
  scene.draw_speech(edit sketch)
  sketch.marks
}

pub fn is_flyer(knock_on: KnockOn, mark: Mark) -> Bool {
  match knock_on {
    // The weathercock's beak is orange too, but has corners.
    :gerald | :cat => mark.fill == orange and mark.is_smooth
    :bubble => mark.fill == sky.mixed(white, 0.45)
    :waltz => mark.stroke == plum
    :hat => mark.fill == soot
  }
}

// This leaves out the dots of its wake.
pub fn body_of(knock_on: KnockOn, marks: [Mark]) -> List<Point> {
  points_of(marks.filter(it => is_flyer(knock_on, it) and it.points.size > 2))
}

pub fn flyer_in(scene: Scene, knock_on: KnockOn) -> List<Point> {
  body_of(knock_on, marks_of(scene, :flyer(knock_on)))
}

// A plump blob with a bold outline. Gerald is the smallest, and smoke and foam have thin outlines.
pub fn could_be_face(mark: Mark) -> Bool {
  if mark.fill is none or not mark.is_smooth or mark.width < 2.2 { return false }
  size = extent_of(mark.points)
  (short, long) = (min(size.x, size.y), max(size.x, size.y))
  mark.points.size is 8 | 9 and 18.0 < long < min(1.6 * short, 55.0)
}

pub fn hidden_faces(scene: Scene) -> List<Point> {
  bubble = marks_of_speech(scene).filter(mark => mark.fill is not none)
  expect bubble.size == 2
  marks_of_cast(scene)
    .filter(it => could_be_face(it) and bubble.any(part => overlaps(part, it)))
    .map(it => middle_of(it.points))
}
