// The way that a knock-on takes through the air, over or round the block that it leaves.
import ../figures/spots { flyer_landing, flyer_launch }
import ../rules/knock_ons { Flight, KnockOn }
import ../rules/timetable
import ../rules/yard { Yard }
import ./camera { Place }
import ./easing { ramp }
import ./stance { standing }

// A Bézier curve, which is pulled toward its two middle places.
pub data Course { from: Place, leaving: Place, arriving: Place, to: Place }

// How hard each end is pulled onward, upward and toward the street. What's thrown goes over the
// roof, and what drifts goes round the front.
table pulls(knock_on: KnockOn) -> (Place, Place) {
  :gerald           => (Place { x: -70, y: 330 }, Place { x: -90, y: 330 })
  :cat              => (Place { x: 40, y: 150 }, Place { x: -90, y: 150 })
  :hat              => (Place { y: 240 }, Place { x: -110, y: 240 })
  :bubble or :waltz => (Place { x: 20, y: 50, z: 250 }, Place { x: -70, y: 90, z: 290 })
}

pub fn Course.new(yard: Yard, flight: Flight) -> Course {
  (knock_on, receiver) = (flight.knock_on, flight.receiver())
  source = standing(knock_on.source.home, yard.lot_of(knock_on.source.home))
  from = source.spot(knock_on.source, flyer_launch(knock_on))
  to = standing(flight.block, yard.lot_of(flight.block))
    .spot(receiver, flyer_landing(knock_on, receiver))
  (first, last) = pulls(knock_on)
  onward = F64(knock_on.favor.sender.side.step)
  Course {
    from,
    leaving: from + Place { ..first, x: first.x * onward }.turned(source.heading),
    arriving: to + Place { ..last, x: last.x * onward }.turned(source.heading),
    to,
  }
}

pub fn Course.at(self, along: F64) -> Place {
  rest = 1.0 - along
  (@from * rest + @leaving * (3.0 * along)) * (rest * rest)
    + (@arriving * (3.0 * rest) + @to * along) * (along * along)
}

// How far along its course a knock-on is, from 0 until its launch to 1 from its landing.
pub fn progress(yard: Yard, knock_on: KnockOn, ms: Size) -> F64 {
  landing = timetable.knock_on_turn(yard, knock_on).landing_ms
  ramp(F64(ms), F64(timetable.launch_ms(yard, knock_on)), F64(landing))
}
