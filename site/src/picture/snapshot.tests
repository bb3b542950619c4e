import ../marker/colors { orange }
import ../marker/sketch { Mark }
import ../rules/cast { Delivery }
import ../rules/episodes { all_episodes }
import ../rules/stories { all_deliveries }
import ./scene { marks_of, marks_of_speech, middle_of }

const frame = Point { x: 320, y: 200 }

fn width_of(marks: [Mark]) -> F64 {
  across = marks.flat_map(mark => mark.points).map(point => point.x).sorted()
  across[across.size - 1] - across[0]
}

test "the cat on the weathercock can be made out in its picture" {
  scene = snapshot(:favor(Delivery { favor: :cat, block: :mint }), frame)
  cat = marks_of(scene, :favor(:cat)).filter(mark => mark.fill == orange)
  expect width_of(cat) > 40.0 * scene.lens.scale
}

test "every picture shows its receiver at most of their usual width" {
  delivery = each(all_deliveries())
  scene = snapshot(:favor(delivery), frame)
  waiting = Scene { ..scene, morning_ms: timetable.start_ms(delivery.favor) }
  receiver = delivery.receiver()
  expect width_of(marks_of(scene, :resident(receiver)))
    > 0.6 * width_of(marks_of(waiting, :resident(receiver)))
}

test "every picture has room for its cry, and for any knock-on" {
  episode = each(all_episodes())
  scene = snapshot(episode, frame)
  var points = copy marks_of_speech(scene)[0].points
  if episode is :knock_on(flight) {
    points += marks_of(scene, :flyer(flight.knock_on)).map(it => middle_of(it.points))
  }

  expect points.all(it => 0.0 < it.x < frame.x and 0.0 < it.y < frame.y)
}
