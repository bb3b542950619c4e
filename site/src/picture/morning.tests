import ../marker/colors { brown, orange }
import ../marker/surface { Point, is_inside }
import ../rules/knock_ons { all_flights }
import ../rules/yard { Swap, all_rings, placed, shuffled }
import ./camera { Camera }
import ./director { close_shot }
import ./snapshot { setting }

fn seen_from(turn: F64, yard: Yard, ms: Size) -> Morning {
  Morning { yard, lens: Lens(Camera { turn }, Point { x: 900, y: 700 }), ms }
}

test "a resident is at the same window wherever the block stands" (
  swaps: List<Swap>,
  resident: Resident,
) {
  yard = shuffled(swaps)
  usual = seen_from(lot_angle(Yard().lot_of(resident.home)), Yard(), 5000).sill(resident)
  moved = seen_from(lot_angle(yard.lot_of(resident.home)), yard, 5000).sill(resident)
  expect moved.origin.x.is_near(usual.origin.x, 0.5) and moved.origin.y.is_near(usual.origin.y, 0.5)
  expect moved.across == usual.across
}

test "sender and receiver face each other, even when their alley is seen exactly edge on" {
  favor = each(Favor.all)
  yard = placed(Yard(), favor.sender.home, each(0..6))
  morning = seen_from(F64(30 * each(0..24)).to_radians(), yard, 5000)
  (near, far) = (morning.sill(favor.sender), morning.sill(favor.delivery(yard).receiver()))
  expect near.across.x == -far.across.x
}

test "only the one who's really there reacts, and only once the favor lands" {
  yard = shuffled([Swap { first: :mustard, second: :rose }])
  expect seen_from(0, yard, 5999).cue(:trombonist).favor.landed() is none
  expect seen_from(0, yard, 6000).cue(:trombonist).favor.landed() == :coffee
  expect seen_from(0, yard, 6000).cue(:grump).favor.landed() is none
}

test "in any courtyard, a favor is felt by its receiver alone, from the moment that it lands" (
  swaps: List<Swap>,
  favor: Favor,
) {
  (yard, landing) = (shuffled(swaps), timetable.landing_ms(favor))
  expect Resident.all.all(it => seen_from(0, yard, landing - 1).cue(it).favor.landed() != favor)
  expect Resident.all.filter(it => seen_from(0, yard, landing).cue(it).favor.landed() == favor)
    == [favor.delivery(yard).receiver()]
}

test "each favor crosses one alley, on the level" (swaps: List<Swap>, favor: Favor) {
  yard = shuffled(swaps)
  var morning = seen_from(close_shot(favor, yard).turn, yard, timetable.landing_ms(favor))

  // From above, a block that leans toward the viewer would look lower than its neighbor.
  morning.lens.camera.tilt = 0.0
  act = morning.act(favor)
  expect 160.0 < act.far_sill.0 < 260.0 and act.far_sill.1 == 0.0
  expect 80.0 < act.target.0 <= act.far_sill.0
}

test "the stream of coffee ends in the bell of the trombone, from any angle" (degrees: u16) {
  morning =
    seen_from(F64(degrees).to_radians(), shuffled([Swap { first: :mustard, second: :rose }]), 6000)
  var sketch = Sketch(1.0)
  morning.draw_favor(edit sketch, :coffee)
  stream = sketch.marks.first_where(mark => mark.stroke == brown) else panic("no coffee")
  (end, bell) = (stream.points[stream.points.size - 1], morning.sill(:trombonist).at(67, 58))
  expect end.x.is_near(bell.x, 1) and end.y.is_near(bell.y, 1)
}

test "the cat is drawn on Mr. Dunn's head when he's the one across the alley" {
  yard = shuffled([Swap { first: :tomato, second: :bluebell }])
  morning = seen_from(close_shot(:cat, yard).turn, yard, 20_000)
  var sketch = Sketch(1.0)
  morning.draw_favor(edit sketch, :cat)
  crown = morning.sill(:banker).at(24, 72)
  expect sketch.marks.any(mark => mark.fill == orange and is_inside(crown, mark.points))
}

test "in any courtyard, a knock-on is felt by its receiver alone, from the moment that it lands" {
  (yard, knock_on) = (each(all_rings()), each(KnockOn.all))
  landing = timetable.knock_on_turn(yard, knock_on).landing_ms
  receivers: List<Resident> = if knock_on.flight(yard) is some(flight) {
    [flight.receiver()]
  } else {
    []
  }

  expect Resident.all.all(
    it => seen_from(0, yard, landing - 1).cue(it).knock_on.landed() != knock_on
  )
  expect Resident.all.filter(
    it => seen_from(0, yard, landing).cue(it).knock_on.landed() == knock_on
  ) == receivers
}

test "each of the twenty receivers is drawn reacting to the knock-on" {
  flight = each(all_flights())
  yard = setting(:knock_on(flight))
  landing = timetable.knock_on_turn(yard, flight.knock_on).landing_ms
  cue = seen_from(0, yard, landing + 1280).cue(flight.receiver())
  var hit = Sketch(1.0), spared = Sketch(1.0)
  figure.draw(edit hit, flight.receiver(), cue)
  figure.draw(edit spared, flight.receiver(), Cue { ..cue, knock_on: Landing(none, 0) })
  expect hit.marks != spared.marks
}
