import ../marker/colors { orange }
import ../marker/sketch { Mark }
import ./scene { marks_of }

const frame = Point { x: 320, y: 200 }

fn width_of(marks: [Mark]) -> F64 {
  across = marks.flat_map(mark => mark.points).map(point => point.x).sorted()
  across[across.size - 1] - across[0]
}

test "the cat on the weathercock can be made out in its picture" {
  scene = snapshot(Delivery { favor: :cat, block: :mint }, frame)
  cat = marks_of(scene, :favor(:cat)).filter(mark => mark.fill == orange)
  expect width_of(cat) > 40.0 * scene.lens.scale
}
