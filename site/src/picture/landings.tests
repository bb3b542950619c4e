// Where and when each of the thirty favors is drawn landing. These measure from the marks of what's
// sent to the marks of its receiver, and never ask where the favor was aimed.
import ../marker/colors {
  Color, brown, crimson, gray, green, olive, orange, peach, sky, soot, tan, white, yellow,
}
import ../marker/sketch { Mark }
import ../marker/surface { Point, is_inside }
import ../rules/cast { Delivery, Favor, Resident }
import ../rules/stories { all_deliveries }
import ../rules/timetable { landing_ms }
import ../rules/yard { Lot, Yard, lot_beside, lot_count, placed }
import ./helpers { marks_of, morning_scene }
import ./measures { distance_to_edge, middle_of, touches, touching }
import ./scene { Scene }

// The color of the part that each story says is hit.
table struck_color(receiver: Resident, favor: Favor) -> Color {
  :grump      | _     => white   // cup
  :nurse      | _     => yellow  // mug
  :trombonist | _     => orange  // bell
  :captain    | _     => olive   // chin
  :bust       | _     => gray.mixed(white, 0.35)
  :goldfish   | _     => white    // the bowl's rim
  :sweetheart | _     => crimson  // lips
  :bulldog    | _     => white    // jowls
  :cactus     | _     => green
  :widower    | :kiss => peach    // cheek
  :widower    | _     => white    // plate
  :diver      | _     => sky      // porthole
  :gramophone | _     => soot     // turntable
  :granny     | _     => crimson  // cushion
  :magician   | _     => peach    // hand
  :banker     | _     => peach    // head
  :chimney    | _     => tan      // pot
  else                => yellow   // the weathercock, or the parrot's beak
}

fn filled(marks: [Mark], color: Color) -> List<Mark> { marks.filter(mark => mark.fill == color) }

// The outlines of what's sent, if it's drawn.
fn parcel(scene: Scene, favor: Favor) -> List<List<Point>> {
  marks = marks_of(scene, :favor(favor))
  if marks.is_empty() { return [] }
  found = match favor {
    // Just the end of the stream.
    :coffee => return marks
      .filter(mark => mark.stroke == brown and mark.is_smooth)
      .map(mark => [mark.points[mark.points.size - 1]])
    // Dolores's lips, which are drawn after their print.
    :kiss => filled(marks, crimson).reversed()[..2].list()
    :cat => filled(marks, orange)
    :shave => filled(marks, tan)
    :pancake => filled(marks, tan.mixed(yellow, 0.4))
    :hat => filled(marks, soot)
  }

  found.map(mark => mark.points)
}

// A courtyard with the sender on some lot and the receiver next door. At 0 degrees, the viewer is
// looking straight into their alley.
fn favor_scene(delivery: Delivery, ms: Size, lot: Lot = 0, degrees: Int = 0) -> Scene {
  sender = delivery.favor.sender
  yard = placed(placed(Yard(), sender.home, lot), delivery.block, lot_beside(lot, sender.side))
  morning_scene(yard, ms, 60 * lot + 30 * sender.side.step + degrees)
}

// The part that's hit, as it's drawn just before the landing.
fn struck_part(scene: Scene, delivery: Delivery) -> List<Mark> {
  waiting = Scene { ..scene, morning_ms: landing_ms(delivery.favor) - 1 }
  receiver = delivery.receiver()
  filled(marks_of(waiting, :resident(receiver)), struck_color(receiver, delivery.favor))
}

fn has_arrived(scene: Scene, delivery: Delivery) -> Bool {
  part = struck_part(scene, delivery)
  parcel(scene, delivery.favor).any(outline => touches(outline, part))
}

test "as a favor lands it touches its receiver, on every lot and from every side" {
  (delivery, lot) = (each(all_deliveries()), each(0..lot_count))
  scene = favor_scene(delivery, landing_ms(delivery.favor) + 1, lot: lot, degrees: 30 * each(0..12))
  expect has_arrived(scene, delivery)
}

test "a favor keeps away until its last second, and is still on its way just before it lands" {
  delivery = each(all_deliveries())
  (favor, landing) = (delivery.favor, landing_ms(delivery.favor))
  for ms in 0..=landing - 1000 by 250 {
    expect not has_arrived(favor_scene(delivery, ms), delivery)
  }

  nearly = middle_of(parcel(favor_scene(delivery, landing - 300), favor)[0])
  there = middle_of(parcel(favor_scene(delivery, landing), favor)[0])
  expect (there.x - nearly.x).hypot(there.y - nearly.y) > touching
}

test "from every side, the cat, the pancake and the hat stay where they land" {
  delivery = each(all_deliveries().filter(it => match (it.favor, it.receiver()) {
    // One cat flees and one turns black, and this pancake is eaten.
    (:cat, :parrot | :chimney) | (:pancake, :bulldog) => false
    (favor, _) => favor is :cat | :pancake | :hat
  }))

  scene = favor_scene(delivery, landing_ms(delivery.favor) + 3000, degrees: 30 * each(0..12))
  expect has_arrived(scene, delivery)
}

// How far the middle of the cat's four paws is from the middle line of its plank.
fn gap_under_cat(scene: Scene) -> F64 {
  marks = marks_of(scene, :favor(:cat))
  plank = marks.first_where(mark => mark.stroke == tan) else panic("no plank")
  paws = marks
    .filter(mark => mark.width == 4.0 and not mark.is_smooth)
    .map(leg => leg.points[leg.points.size - 1])
  distance_to_edge(middle_of(paws), plank.points[0], plank.points[1])
}

test "the cat is on its plank when the courtyard has been turned" {
  scene =
    favor_scene(Delivery { favor: :cat, block: :mustard }, landing_ms(:cat) - 500, degrees: 80)
  expect gap_under_cat(scene) <= touching
}

test "from every side, the cat waits and walks on its plank, and flees back to it" {
  (delivery, degrees) = (each(Favor.cat.possible_deliveries()), 15 * each(0..24))
  landing = landing_ms(:cat)
  var times = List.filled_by(22, i => landing - 400 - 100 * i)
  if delivery.receiver() == :parrot { times.push(landing + 3000) }
  for ms in times {
    expect gap_under_cat(favor_scene(delivery, ms, degrees: degrees)) <= touching
  }
}

test "from every side, the lipstick and the lather are left on the receiver" {
  (favor, color) = each((Favor.kiss, crimson), (Favor.shave, white))
  delivery = each(favor.possible_deliveries())
  scene = favor_scene(delivery, landing_ms(favor) + 3500, degrees: 30 * each(0..12))
  smear = filled(marks_of(scene, :favor(favor)), color)[0]
  expect touches(smear.points, marks_of(scene, :resident(delivery.receiver())))
}

test "in the whole picture, nothing is drawn over a favor as it lands" {
  delivery = each(all_deliveries())
  scene = favor_scene(delivery, landing_ms(delivery.favor) + 1, lot: each(0..lot_count))
  (all, own) = (scene.marks(), marks_of(scene, :favor(delivery.favor)))
  last = all.find(own[own.size - 1]) else panic("the favor isn't in the picture")
  spot = middle_of(parcel(scene, delivery.favor)[0])
  expect not all[last + 1..].any(mark => mark.fill is not none and is_inside(spot, mark.points))
  expect marks_of(scene, :resident(delivery.receiver())).all(mark => all[..last].has(mark))
}
