// These find each window by counting those that are drawn, and never ask where a sill should be.
import ../marker/colors { lamplight }
import ../marker/sketch { Mark }
import ../marker/surface { Point, is_inside }
import ../rules/cast { Resident }
import ../rules/yard { Block, Lot, Yard, lot_count, placed }
import ./helpers { marks_of, marks_of_figure, morning_scene }
import ./measures { middle_of, points_of }
import ./scene { Scene }
import ./stance { build }

// Everyone is up by now, and nothing has been sent.
const waking_ms = 3000

// At 0 degrees the viewer is in the street, and at 90 is facing the block's right wall.
fn view_of(block: Block, lot: Lot, degrees: Int) -> Scene {
  morning_scene(placed(Yard(), block, lot), waking_ms, 60 * lot + degrees)
}

fn rightward(resident: Resident) -> Int {
  if resident.side == :right { 1 } else { -1 }
}

// The open and the shuttered windows of the alley wall that shows, from the lowest up. The door has
// a shutter's color, but a thicker outline.
fn alley_windows(scene: Scene, block: Block) -> List<Mark> {
  marks_of(scene, :block(block))
    .filter(mark => mark.fill == lamplight or (mark.fill == build(block).door and mark.width < 4.0))
    .sorted_by(mark => -middle_of(mark.points).y)
}

fn lowest(points: [Point]) -> Point { points.max_by(it => it.y) else panic("nothing was drawn") }

test "each resident is drawn on the sill of an open window, on their own floor and wall" {
  resident = each(Resident.all.filter(it => it is not :chimney | :weathercock))
  scene = view_of(resident.home, each(0..lot_count), 90 * rightward(resident))
  windows = alley_windows(scene, resident.home)
  expect windows.size == resident.home.floors
  window = windows[resident.floor - 1]
  expect window.fill == lamplight

  sill = Point { x: middle_of(window.points).x, y: lowest(window.points).y }
  points = points_of(marks_of_figure(scene, resident))
  expect points.any(point => (point.x - sill.x).hypot(point.y - sill.y) < 15.0)
  expect 10.0 < sill.y - middle_of(points).y < 55.0
}

test "the chimney and the weathercock stand on the flat of their own roofs" {
  resident = each(Resident.chimney, Resident.weathercock)
  scene = view_of(resident.home, each(0..lot_count), each(0, 90, 180, 270))
  flat = marks_of(scene, :block(resident.home)).last_where(mark => mark.width == 0.0)
    else panic("a roof's flat is the last thing to get a wash")
  expect is_inside(lowest(points_of(marks_of_figure(scene, resident))), flat.points)
}

test "from the street, each resident is on their own side, and leans out and not in" {
  resident = each(Resident.all)
  scene = view_of(resident.home, each(0..lot_count), 0)
  out = (middle_of(points_of(marks_of_figure(scene, resident))).x - scene.lens.middle.x)
    * F64(rightward(resident))

  // A wall is about 70 from its block's middle.
  expect out > (if resident is :chimney | :weathercock { 20.0 } else { 75.0 })
}
