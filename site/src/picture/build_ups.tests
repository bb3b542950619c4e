// What's drawn of a mishap between its landing and its knock-on, and what's left afterward.
import ../marker/colors { blue, plum, red, sand, sky }
import ../marker/sketch { Mark }
import ../rules/knock_ons { Flight, KnockOn, all_flights }
import ../rules/timetable { landing_ms, launch_ms }
import ./helpers { is_flyer, marks_of_mishap, morning_scene }
import ./measures { extent_of, points_of }
import ./snapshot { setting }

fn mishap_at(flight: Flight, ms: Size) -> List<Mark> {
  (yard, knock_on) = (setting(:knock_on(flight)), flight.knock_on)
  scene = morning_scene(yard, ms, 60 * yard.lot_of(knock_on.source.home))
  marks_of_mishap(scene, knock_on)
}

// The froth, the whirlwind, the bubble, the stave or the chimney's bricks.
fn swells(knock_on: KnockOn, mark: Mark) -> Bool {
  match knock_on {
    :gerald => mark.fill == sand
    :cat => mark.stroke == blue
    :bubble => mark.stroke == sky
    :waltz => mark.stroke == plum
    :hat => mark.fill == red.mixed(colors.paper, 0.5)
  }
}

test "each mishap is seen to swell between its own turn and its knock-on's" {
  flight = each(all_flights())
  knock_on = flight.knock_on
  (from, to) =
    (landing_ms(knock_on.favor) + 1600, launch_ms(setting(:knock_on(flight)), knock_on) - 1)
  widths = [from, (2 * from + to) / 3, to].map(ms => {
    extent_of(points_of(mishap_at(flight, ms).filter(it => swells(knock_on, it)))).x
  })

  expect widths[0] + 3.0 < widths[1] and widths[1] + 3.0 < widths[2]
}

test "what has flown off is gone from where it was, for the rest of the morning" {
  flight = each(all_flights())
  (yard, knock_on) = (setting(:knock_on(flight)), flight.knock_on)
  launch = launch_ms(yard, knock_on)
  expect mishap_at(flight, launch - 1).any(it => is_flyer(knock_on, it))
  for ms in launch..timetable.nightfall_ms(yard) by 500 {
    expect not mishap_at(flight, ms).any(it => is_flyer(knock_on, it))
  }
}
