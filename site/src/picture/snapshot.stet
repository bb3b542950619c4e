// A still picture of one story, for the scrapbook.
import ../marker/surface { Point }
import ../rules/cast { Delivery }
import ../rules/timetable
import ../rules/yard { Swap, Yard }
import ./camera { Lens }
import ./director
import ./scene { Scene }

// By now everyone has reacted, and the spinning weathercock is nearly side on.
const reaction_ms = 1280
const magnification = 1.45

// The ordinary courtyard, with the least change that brings a delivery about.
fn setting(delivery: Delivery) -> Yard {
  usual = delivery.favor.delivery(Yard()).block
  if usual == delivery.block { return Yard() }
  Yard().after(Swap { first: usual, second: delivery.block })
}

pub fn snapshot(delivery: Delivery, size: Point) -> Scene {
  yard = setting(delivery)
  var camera = director.close_shot(delivery.favor, yard)
  camera.aim += 14.0
  var lens = Lens(camera, size * magnification)
  lens.middle -= (lens.size - size) / 2.0
  Scene { yard, lens, morning_ms: timetable.landing_ms(delivery.favor) + reaction_ms }
}

test "a snapshot is of the delivery that was asked for" (delivery: Delivery) {
  expect delivery.favor.delivery(setting(delivery)) == delivery
}
