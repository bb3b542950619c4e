// Where speech bubbles are drawn. Faces are found among the marks, by their shape.
import ../marker/surface { Point }
import ../rules/cast { Resident }
import ../rules/episodes { all_episodes, episodes }
import ../rules/yard { Yard, all_rings }
import ./camera { Lens }
import ./director
import ./helpers {
  close_frame, could_be_face, hidden_faces, marks_of, marks_of_figure, marks_of_speech,
  morning_scene,
}
import ./measures { distance, middle_of, points_of }
import ./scene { Scene }
import ./snapshot { setting }

fn crying(yard: Yard, episode: Episode, since_ms: Size) -> Scene {
  ms = timetable.turn(yard, episode).landing_ms + since_ms
  Scene { yard, lens: Lens(director.landing_shot(episode, yard), close_frame), morning_ms: ms }
}

test "everyone with a face has a mark that's taken for one" {
  resident = each(Resident.all.filter(it => it is not :cactus | :chimney | :gramophone))
  marks = marks_of_figure(morning_scene(Yard(), 3000, 0), resident)
  expect marks.count(could_be_face) >= (if resident == :child { 2 } else { 1 })
}

test "in the camera's own shots of any courtyard, a bubble touches no face" {
  set_time_limit(120s)
  yard = each(all_rings())
  episode = each(episodes(yard))

  // It's largest at 340 ms.
  for since_ms in 220..4000 by 120 { expect hidden_faces(crying(yard, episode, since_ms)) == [] }
}

fn gap_to_speaker(scene: Scene, episode: Episode, point: Point) -> F64 {
  // The bust leaves its shelf, and is then drawn with the bubble.
  is_afloat = episode is :knock_on(_) and episode.receiver() == :bust
  speaker = marks_of(scene, if is_afloat { :flyer(:bubble) } else { :resident(episode.receiver()) })
  points_of(speaker).map(it => distance(it, point)).sorted()[0]
}

test "as anything lands, its receiver cries out, on top of the picture and inside its frame" {
  episode = each(all_episodes())
  scene = crying(setting(episode), episode, 1280)
  (all, speech) = (scene.marks(), marks_of_speech(scene))
  expect all[all.size - speech.size].points == speech[0].points
  expect speech[0].points.all(it => 0.0 < it.x < close_frame.x and 0.0 < it.y < close_frame.y)

  tip = speech[2].points.max_by(it => distance(it, middle_of(speech[0].points)))
    else panic("no tail")
  expect gap_to_speaker(scene, episode, tip) < 30.0
  expect gap_to_speaker(scene, episode, tip)
    < gap_to_speaker(scene, episode, middle_of(speech[0].points))
}
