// Where speech bubbles are drawn. Faces are found among the marks, by their shape.
import ../marker/sketch { Mark }
import ../marker/surface { Point }
import ../rules/cast { Favor, Resident }
import ../rules/episodes { Episode, all_episodes, episodes }
import ../rules/timetable
import ../rules/yard { Yard, all_rings }
import ./camera { Lens }
import ./director
import ./scene {
  Scene, distance, extent_of, marks_of, marks_of_cast, marks_of_speech, middle_of, morning_scene,
}
import ./snapshot { setting }

// A close shot shows at least this much on any canvas, and here a pixel is a unit.
pub const frame = Point { x: 370, y: 335 }

fn crying(yard: Yard, episode: Episode, since_ms: Size) -> Scene {
  ms = timetable.turn(yard, episode).landing_ms + since_ms
  Scene { yard, lens: Lens(director.landing_shot(episode, yard), frame), morning_ms: ms }
}

// A plump blob with a bold outline. Gerald is the smallest, and smoke and foam have thin outlines.
fn could_be_face(mark: Mark) -> Bool {
  if mark.fill is none or not mark.is_smooth or mark.width < 2.2 { return false }
  size = extent_of(mark.points)
  (short, long) = (min(size.x, size.y), max(size.x, size.y))
  mark.points.size is 8 | 9 and 18.0 < long < min(1.6 * short, 55.0)
}

fn overlaps(one: Mark, other: Mark) -> Bool {
  one.points.any(point => other.covers(point)) or other.points.any(point => one.covers(point))
}

pub fn hidden_faces(scene: Scene) -> List<Point> {
  bubble = marks_of_speech(scene).filter(mark => mark.fill is not none)
  expect bubble.size == 2
  marks_of_cast(scene)
    .filter(it => could_be_face(it) and bubble.any(part => overlaps(part, it)))
    .map(it => middle_of(it.points))
}

test "everyone with a face has a mark that's taken for one" {
  resident = each(Resident.all.filter(it => it is not :cactus | :chimney | :gramophone))
  scene = morning_scene(Yard(), 3000, 0)
  marks = match Favor.all.first_where(favor => favor.sender == resident) {
    some(favor) => marks_of(scene, :favor(favor))
    none => marks_of(scene, :resident(resident))
  }

  expect marks.count(could_be_face) >= (if resident == :child { 2 } else { 1 })
}

test "in the camera's own shots of any courtyard, a bubble touches no face" {
  set_time_limit(120s)
  yard = each(all_rings())
  episode = each(episodes(yard))

  // It's largest at 340 ms.
  for since_ms in 220..4000 by 120 { expect hidden_faces(crying(yard, episode, since_ms)) == [] }
}

fn gap_to(scene: Scene, episode: Episode, point: Point) -> F64 {
  // The bust leaves its shelf, and is then drawn with the bubble.
  is_afloat = episode is :knock_on(_) and episode.receiver() == :bust
  speaker = marks_of(scene, if is_afloat { :flyer(:bubble) } else { :resident(episode.receiver()) })
  points = speaker.flat_map(mark => mark.points)
  points.map(it => distance(it, point)).sorted()[0]
}

test "as anything lands, its receiver cries out, on top of the picture and inside its frame" {
  episode = each(all_episodes())
  scene = crying(setting(episode), episode, 1280)
  (all, speech) = (scene.marks(), marks_of_speech(scene))
  expect all[all.size - speech.size].points == speech[0].points
  expect speech[0].points.all(it => 0.0 < it.x < frame.x and 0.0 < it.y < frame.y)

  tip = speech[2].points.max_by(it => distance(it, middle_of(speech[0].points)))
    else panic("no tail")
  expect gap_to(scene, episode, tip) < 30.0
  expect gap_to(scene, episode, tip) < gap_to(scene, episode, middle_of(speech[0].points))
}
