// Places the speech bubble of whoever something has just reached.
import ../marker/bubble
import ../marker/sketch { Sketch }
import ../rules/episodes { Episode }
import ../rules/timetable
import ./easing { pop }
import ./morning { Morning }

// What the receiver has to say about whatever has just landed.
pub fn draw(edit sketch: Sketch, morning: Morning) {
  episode = timetable.episode_at(morning.yard, morning.ms) else return
  since = morning.since_landing(episode)
  if since < 0.2 { return }
  receiver = episode.receiver()
  (x, y, rise) = cry_spot(episode)
  sketch.begin(morning.sill(receiver).moved(x, y), 250)
  bubble.say_aside(edit sketch, episode.story().cry, pop(since, 0.15, 0.5), rise)
}

// Where a bubble's tail ends, from the speaker's sill, and how much higher its middle is. It hangs
// out in the alley, between one floor's faces and the next's.
fn cry_spot(episode: Episode) -> (F64, F64, F64) {
  match (episode.receiver(), episode) {
    // These go below, since above there's a spout, a cat in mid leap, or a cat on a plank.
    (:trombonist, _) => (48, 14, -22)
    (:parrot, :favor(_)) => (34, 4, -32)
    (:goldfish, :knock_on(_)) => (54, 14, -22)
    // These leave room to loop the loop, wear a cat, hang from a perch, and float off a shelf.
    (:goldfish, :favor(delivery)) if delivery.favor == :coffee => (44, 86, 26)
    (:banker, _) => (60, 60, 34)
    (:parrot, _) => (86, 2, 24)
    (:bust, :knock_on(_)) => (100, 74, 30)
    // Nobody lives below the first floor.
    (speaker, _) if speaker.floor == 1 => (34, 4, -32)
    // These are low, to miss the faces on the far side of the courtyard.
    (:granny, _) => (52, 64, 26)
    (speaker, _) if speaker.is_on_roof() => (38, 62, 26)
    else => (46, 74, 30)
  }
}
