// Where and when each of the twenty knock-ons is drawn on its way.
import ../marker/colors
import ../rules/cast { Favor, Resident }
import ../rules/knock_ons { all_flights }
import ../rules/play { Play, dawn_after }
import ../rules/timetable { knock_on_turn, launch_ms, nightfall_ms }
import ../rules/yard { Block, Yard, lot_count, placed }
import ./helpers { Part, body_of, flyer_in, marks_of, marks_of_mishap, morning_scene }
import ./measures { distance, middle_of, touches }
import ./scene { Scene }
import ./snapshot { setting }
import ./stance { Stance, standing }

// A courtyard that has the flight, with its ring moved along by some lots.
fn flight_yard(flight: Flight, shift: Size) -> Yard {
  var yard = Yard()
  for lot, block in setting(:knock_on(flight)).blocks {
    yard = placed(yard, block, (lot + shift) % lot_count)
  }

  yard
}

// At 0 degrees, the viewer is looking straight into the alley where it lands.
fn flight_scene(flight: Flight, since_landing_ms: Int, degrees: Int = 0, shift: Size = 0) -> Scene {
  yard = flight_yard(flight, shift)
  ms = knock_on_turn(yard, flight.knock_on).landing_ms + since_landing_ms
  morning_scene(
    yard,
    ms,
    60 * yard.lot_of(flight.block) + 30 * flight.receiver().side.step + degrees,
  )
}

const flying_ms = 2200

test "from every side, a flyer sets off from just where its mishap had it" {
  (flight, degrees) = (each(all_flights()), 30 * each(0..12))
  knock_on = flight.knock_on
  before = flight_scene(flight, -flying_ms - 1, degrees: degrees)
  waiting = marks_of_mishap(before, knock_on)
  flying = flyer_in(flight_scene(flight, -flying_ms, degrees: degrees), knock_on)
  expect flyer_in(before, knock_on).is_empty()

  // The cat is being whirled from side to side.
  expect distance(middle_of(body_of(knock_on, waiting)), middle_of(flying))
    < (if knock_on == :cat { 36.0 } else { 6.0 })
}

test "as a knock-on lands it touches its receiver, on every lot and from every side" {
  flight = each(all_flights())
  scene = flight_scene(flight, -1, degrees: 30 * each(0..12), shift: each(0..lot_count))
  expect touches(flyer_in(scene, flight.knock_on), marks_of(scene, :resident(flight.receiver())))
}

test "a flyer gets there without a jump, and not before its last half second" {
  flight = each(all_flights())
  var last = middle_of(flyer_in(flight_scene(flight, -flying_ms), flight.knock_on))
  for since in -flying_ms..0 by 20 {
    scene = flight_scene(flight, since)
    body = flyer_in(scene, flight.knock_on)
    expect distance(last, middle_of(body)) < 12.0
    expect since > -500 or not touches(body, marks_of(scene, :resident(flight.receiver())))
    last = middle_of(body)
  }
}

// How far a flyer's middle may move as it lands.
table landing_slack(knock_on: KnockOn, receiver: Resident) -> F64 {
  :cat    | _           => 36  // It takes up a new pose.
  :gerald | :trombonist => 15  // Only his back half still shows.
  _       | _           => 3
}

test "a flyer that has landed is drawn from where its flight ended" {
  // This one bursts.
  flight = each(all_flights().filter(it => (it.knock_on, it.receiver()) != (:bubble, :goldfish)))
  (knock_on, receiver) = (flight.knock_on, flight.receiver())

  // The captain draws the bubble behind himself.
  part: Part = if (knock_on, receiver) == (:bubble, :captain) {
    :resident(receiver)
  } else {
    :flyer(knock_on)
  }

  landed = body_of(knock_on, marks_of(flight_scene(flight, 0), part))
  flying = flyer_in(flight_scene(flight, -1), knock_on)
  expect distance(middle_of(flying), middle_of(landed)) < landing_slack(knock_on, receiver)
}

test "from every side, Gerald, the cat and the hat stay with their receivers until night" {
  flight = each(all_flights().filter(it => it.knock_on is :gerald | :cat | :hat))
  scene = flight_scene(flight, each(0, 1000, 7900), degrees: 30 * each(0..12))
  receiver = marks_of(scene, :resident(flight.receiver()))
  expect flyer_in(scene, flight.knock_on).size > 0
  expect marks_of(scene, :flyer(flight.knock_on)).any(it => touches(it.points, receiver))
}

test "whoever the waltz reaches keeps Dolores's lipstick on as they dance" {
  flight = each(KnockOn.waltz.possible_flights())
  for since in 0..4000 by 100 {
    scene = flight_scene(flight, since)
    print = marks_of(scene, :favor(:kiss)).first_where(it => it.fill == colors.crimson)
      else panic("no lipstick")
    expect marks_of(scene, :resident(flight.receiver()))
      .any(it => it.covers(middle_of(print.points)))
    expect not marks_of(scene, :flyer(:waltz)).any(it => it.covers(middle_of(print.points)))
  }
}

// Whether the cat is drawn with its favor, and whether with its knock-on.
fn cats_in(play: Play) -> (Bool, Bool) {
  scene = Scene { ..morning_scene(play.yard, 0, 0), morning_ms: play.morning_ms }
  (body_of(:cat, marks_of(scene, :favor(:cat))).size > 0, flyer_in(scene, :cat).size > 0)
}

test "winding back, night and a new dawn each undo a knock-on, in the air or landed" {
  var play = dawn_after([:bluebell, :mint])
  _ = play.advance(each(45_000, 47_000))
  expect cats_in(play) == (false, true)

  var wound = copy play
  wound.wind_to(:favor(Favor.hat.delivery(play.yard)))
  expect cats_in(wound) == (true, false)

  play.skip_to_night()
  expect cats_in(play) == (false, false)
  play.ask_for_dawn()
  _ = play.advance(1)
  _ = play.advance(3000)
  expect cats_in(play) == (true, false)
}

// How far a place is from a block's walls, as if they went on up to the top of its roof.
fn gap_to_walls(stance: Stance, place: Place) -> F64 {
  y = min(place.y, stance.rooftop().y)
  middle = stance.place(Place { y })
  corner = (stance.place(Place { x: 1, y, z: 1 }) - middle).turned(-stance.heading)
  offset = (place - middle).turned(-stance.heading)
  max(0.0, offset.x.abs() - corner.x).hypot(max(0.0, offset.z.abs() - corner.z)).hypot(offset.y)
}

table half_size(knock_on: KnockOn) -> F64 {
  :gerald or :hat => 17
  :cat            => 24
  :bubble         => 44
  :waltz          => 36
}

test "a flyer keeps clear of every block, all the way" {
  flight = each(all_flights())
  yard = flight_yard(flight, each(0..lot_count))
  for step in 0..=200 {
    place = Course(yard, flight).at(F64(step) / 200.0)
    for block in Block.all {
      expect gap_to_walls(standing(block, yard.lot_of(block)), place) > half_size(flight.knock_on)
    }
  }
}

test "every mark is somewhere, from a knock-on's launch until night" {
  set_time_limit(120s)
  flight = each(all_flights())
  yard = flight_yard(flight, 0)
  for ms in launch_ms(yard, flight.knock_on)..nightfall_ms(yard) by 100 {
    marks = morning_scene(yard, ms, ms / 10).marks()
    expect marks.all(mark => mark.points.all(point => point.x.is_finite() and point.y.is_finite()))
  }
}
