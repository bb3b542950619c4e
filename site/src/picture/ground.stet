// The round patch of town that the blocks stand on.
import math { tau }
import ../marker/colors { blue, brown, crimson, gray, green, paper, pink, sand, tan, white, yellow }
import ../marker/sketch { Sketch, ring }
import ../marker/surface { upright }
import ../rules/walk { lot_spot }
import ../rules/yard { Lot, lot_count }
import ./camera { Lens, Place }

const lawn_radius = 480.0
const paving_radius = 275.0

pub fn lot_angle(lot: Lot) -> F64 { F64(lot) * tau / F64(lot_count) }

pub fn draw(edit sketch: Sketch, lens: Lens) {
  sketch.begin(lens.ground(Place { y: -24 }, 0), 10)
  sketch.shape(ring(0, 0, lawn_radius, lawn_radius, 48), tan, width: 6)
  sketch.begin(lens.ground(Place {}, 0), 11, is_steady: true)
  sketch.color_in(
    ring(0, 0, lawn_radius, lawn_radius, 48),
    green.mixed(yellow, 0.2).mixed(paper, 0.25),
    nib: 11,
    width: 6,
  )
  sketch.color_in(ring(0, 0, paving_radius, paving_radius, 30), sand, nib: 9, width: 4)
  cobbles(edit sketch)
  hopscotch(edit sketch)
  for lot in 0..lot_count { bare_lot(edit sketch, lens, lot) }
}

fn cobbles(edit sketch: Sketch) {
  for (x, y) in ring(0, 0, 235, 235, 17) + ring(10, 0, 170, 180, 11) {
    sketch.oval(x, y, 15, 11, tan.mixed(sand, 0.5), width: 0)
  }
}

fn hopscotch(edit sketch: Sketch) {
  for i, (x, y) in [
    (0.0, -100.0), (0.0, -58.0), (-21.0, -16.0), (21.0, -16.0), (0.0, 26.0), (-21.0, 68.0),
    (21.0, 68.0),
  ] {
    chalk = (if i % 2 == 0 { pink } else { blue }).mixed(white, 0.25)
    sketch.line(
      [(x - 18.0, y), (x + 18.0, y), (x + 18.0, y + 36.0), (x - 18.0, y + 36.0), (x - 18.0, y)],
      color: chalk,
      width: 4,
    )
  }
}

// What's found under a block when it gets up, and the steps that it leaves behind.
fn bare_lot(edit sketch: Sketch, lens: Lens, lot: Lot) {
  spot = lot_spot(lot)
  sketch.begin(lens.ground(Place { x: F64(spot.x), z: F64(spot.z) }, lot_angle(lot)), 12 + lot)
  sketch.color_in([(-50, -32), (50, -32), (50, 32), (-50, 32)], brown, width: 3)
  sketch.tube([(-22, -6), (-10, 6), (2, -6), (14, 6), (24, 0)], pink, 4)
  for y in [-68.0, -98.0] { sketch.oval(0, y, 22, 11, gray.mixed(paper, 0.5)) }
}

// Between one lot's steps and the next there's a flower, a bush and another flower.
pub fn flower_places() -> List<Place> {
  var places = List<Place>()
  for lot in 0..lot_count {
    for (distance, angle) in [(455.0, 0.1), (350.0, 0.52), (455.0, 0.95)] {
      places.push(Place { z: distance }.turned(lot_angle(lot) + angle))
    }
  }

  places
}

pub fn flower(edit sketch: Sketch, lens: Lens, place: Place, index: Int) {
  petals = [crimson, white, yellow, pink][index % 4]
  sketch.begin(upright(lens.project(place), lens.scale), 20 + index)
  if index % 3 == 1 {
    sketch.blob(
      [
        (-32, 0), (-36, 18), (-21, 25), (-14, 40), (3, 35), (19, 38), (25, 23), (37, 14), (30, -1),
        (0, -4),
      ],
      green,
      width: 4,
    )
    for (x, y) in [(-18.0, 13.0), (-4.0, 25.0), (7.0, 9.0), (19.0, 20.0)] {
      sketch.dot(x, y, 4, color: petals)
    }
  } else {
    sketch.line([(-8, 9), (0, 0), (1, 20), (0, 0), (9, 8)], color: green * 0.65, width: 3.5)
    sketch.oval(1, 24, 7, 7, petals)
    sketch.dot(1, 24, 2)
  }
}
