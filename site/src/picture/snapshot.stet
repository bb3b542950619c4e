// A still picture of one story, for the scrapbook.
import ../marker/surface { Point }
import ../rules/episodes { Episode, episodes }
import ../rules/timetable
import ../rules/yard { Block, Side, Swap, Yard }
import ./camera { Lens }
import ./director
import ./scene { Scene }

// By now everyone has reacted, and the spinning weathercock is nearly side on.
const reaction_ms = 1280
const magnification = 1.45

fn with_neighbor(yard: Yard, block: Block, side: Side, wanted: Block) -> Yard {
  usual = yard.neighbor(block, side)
  if usual == wanted { yard } else { yard.after(Swap { first: usual, second: wanted }) }
}

// The ordinary courtyard, with a swap or two that bring an episode about.
pub fn setting(episode: Episode) -> Yard {
  match episode {
    :favor(delivery) => {
      sender = delivery.favor.sender
      with_neighbor(Yard(), sender.home, sender.side, delivery.block)
    }
    :knock_on(flight) => {
      mishap = flight.knock_on.mishap()
      with_neighbor(setting(:favor(mishap)), mishap.block, mishap.favor.sender.side, flight.block)
    }
  }
}

pub fn snapshot(episode: Episode, size: Point) -> Scene {
  yard = setting(episode)
  var lens = Lens(director.landing_shot(episode, yard), size * magnification)
  lens.middle -= (lens.size - size) / 2.0
  Scene { yard, lens, morning_ms: timetable.turn(yard, episode).landing_ms + reaction_ms }
}

test "a snapshot is of the episode that was asked for" (episode: Episode) {
  expect episodes(setting(episode)).has(episode)
}
