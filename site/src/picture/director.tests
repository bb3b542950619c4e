import ../marker/surface { is_inside }
import ../rules/knock_ons { all_flights }
import ../rules/play { dawn_after }
import ../rules/yard { Block, all_rings }
import ./camera { Lens }
import ./helpers { close_frame, flyer_in, hidden_faces, marks_of }
import ./measures { middle_of }
import ./scene { Scene }
import ./snapshot { setting }

// The picks that make a courtyard are those that would undo it, backward.
fn picks_for(yard: Yard) -> List<Block> {
  swap = yard.swap_toward(Yard()) else return []
  picks_for(yard.after(swap)) + [swap.first, swap.second]
}

// The frames in part of a knock-on's turn, when it's wound to from the far side of the ring.
fn footage(yard: Yard, flight: Flight, cuts: Bool, from_ms: Size, to_ms: Size) -> List<Scene> {
  var play = dawn_after(picks_for(yard)), scenes = List<Scene>()
  var camera = Camera { turn: close_shot(flight.knock_on.favor, yard).turn + 3.0 }
  play.wind_to(:knock_on(flight))
  for ms in 40..to_ms by 40 {
    _ = play.advance(40)
    camera = camera.toward(shot(play, camera, cuts), swing(40, cuts))
    if ms >= from_ms {
      scenes.push(Scene { yard, lens: Lens(camera, close_frame), morning_ms: play.morning_ms })
    }
  }

  scenes
}

test "the camera keeps a flyer in the picture, and nothing is drawn over it" {
  set_time_limit(120s)
  flight = each(all_flights())
  for scene in footage(setting(:knock_on(flight)), flight, each(false, true), 1800, 4000) {
    body = flyer_in(scene, flight.knock_on)
    expect body.size > 0
      and body.all(it => 0.0 < it.x < close_frame.x and 0.0 < it.y < close_frame.y)

    (all, own) = (scene.marks(), marks_of(scene, :flyer(flight.knock_on)))
    last = all.find_where(it => it.points == own[own.size - 1].points) else panic("no flyer")
    expect not all[last + 1..].any(
      it => it.fill is not none and is_inside(middle_of(body), it.points)
    )
  }
}

test "with less motion, the camera only cuts from a knock-on's source to its flight and its landing" {
  flight = each(all_flights())
  cameras = footage(setting(:knock_on(flight)), flight, true, 0, 8000).map(it => it.lens.camera)
  expect List.filled_by(cameras.size - 1, i => cameras[i] != cameras[i + 1]).count(it => it) == 2
}

test "a knock-on's cry touches no face while the camera is still settling" {
  set_time_limit(120s)
  yard = each(all_rings())
  for episode in episodes(yard) {
    :knock_on(flight) = episode else continue
    for scene in footage(yard, flight, false, 4200, 5200) { expect hidden_faces(scene) == [] }
  }
}
