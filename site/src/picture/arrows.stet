// Arrows on the lawn at night, which show the way that each favor will go in the morning.
import ../marker/colors { lamplight }
import ../marker/letters
import ../marker/sketch { Sketch }
import ../marker/surface { Surface }
import ../rules/cast { Favor }
import ../rules/yard { Yard }
import ./camera { Lens, Place }
import ./ground { lot_angle }

// The lawn just outside a favor's alley, with x running the way that the favor does.
fn patch(lens: Lens, yard: Yard, favor: Favor) -> Surface {
  way = F64(favor.sender.side.step)
  angle = lot_angle(yard.lot_of(favor.sender.home)) + 0.34 * way
  lens.ground(Place { z: 432 }.turned(angle), angle).scaled(way, 1)
}

pub fn draw(edit sketch: Sketch, lens: Lens, yard: Yard, favor: Favor) {
  sketch.begin(patch(lens, yard, favor), 320 + Int(favor))
  sketch.shape(
    [(-78, -21), (42, -21), (42, -35), (78, 0), (42, 35), (42, 21), (-78, 21)],
    lamplight,
    width: 3.5,
  )

  // On the far side of the ring, the word would be upside down.
  if sketch.surface.up.y > 0.0 { sketch.surface = sketch.surface.scaled(1, -1) }
  sketch.surface = sketch.surface.scaled(1, 1.5)
  letters.write(edit sketch, favor.title, -11, 0, if favor.title.size > 5 { 16.5 } else { 18 })
}

test "an arrow points the way that its favor goes" {
  lens = Lens(camera.Camera { turn: lot_angle(2) }, surface.Point { x: 900, y: 700 })
  expect patch(lens, Yard(), :kiss).across.x < 0.0 and patch(lens, Yard(), :kiss).origin.x < 450.0
  expect patch(lens, Yard(), :cat).across.x > 0.0 and patch(lens, Yard(), :cat).origin.x > 450.0
}
