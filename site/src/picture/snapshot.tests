import ../marker/colors { orange }
import ../rules/cast { Delivery }
import ../rules/episodes { all_episodes }
import ../rules/stories { all_deliveries }
import ./helpers { marks_of, marks_of_speech }
import ./measures { extent_of, middle_of, points_of }

const frame = Point { x: 320, y: 200 }

test "the cat on the weathercock can be made out in its picture" {
  scene = snapshot(:favor(Delivery { favor: :cat, block: :mint }), frame)
  cat = marks_of(scene, :favor(:cat)).filter(mark => mark.fill == orange)
  expect extent_of(points_of(cat)).x > 40.0 * scene.lens.scale
}

test "every picture shows its receiver at most of their usual width" {
  delivery = each(all_deliveries())
  scene = snapshot(:favor(delivery), frame)
  waiting = Scene { ..scene, morning_ms: timetable.start_ms(delivery.favor) }
  receiver = delivery.receiver()
  shown = extent_of(points_of(marks_of(scene, :resident(receiver))))
  usual = extent_of(points_of(marks_of(waiting, :resident(receiver))))
  expect shown.x > 0.6 * usual.x
}

test "every picture has room for its cry, and for any knock-on" {
  episode = each(all_episodes())
  scene = snapshot(episode, frame)
  var points = copy marks_of_speech(scene)[0].points
  if episode is :knock_on(flight) {
    points += marks_of(scene, :flyer(flight.knock_on)).map(it => middle_of(it.points))
  }

  expect points.all(it => 0.0 < it.x < frame.x and 0.0 < it.y < frame.y)
}
