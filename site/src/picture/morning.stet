// Puts the residents and their favors at their windows, wherever their blocks stand.
import math { pi }
import ../favors/act { Act }
import ../favors/favor as performance
import ../figures/cue { BuildUp, Cue, Landing }
import ../figures/resident as figure
import ../figures/spots { favor_landing }
import ../marker/sketch { Sketch }
import ../marker/surface { Surface }
import ../rules/cast { Favor, Resident }
import ../rules/episodes { Episode, episodes }
import ../rules/knock_ons { KnockOn }
import ../rules/stories { story }
import ../rules/timetable
import ../rules/yard { Block, Side, Yard, lot_beside }
import ./camera { Lens, Place }
import ./easing { pop, ramp }
import ./ground { lot_angle }
import ./stance { Stance, standing }

// How far from the courtyard's middle two neighbors' center lines cross.
const corner_distance = 392.0

// A morning's picture depends on nothing else, so the same courtyard always gives the same one.
pub data Morning { yard: Yard, lens: Lens, ms: Size }

pub fn Morning.seconds(self) -> F64 { F64(@ms) / 1000.0 }

// It's negative until the favor or the knock-on lands.
pub fn Morning.since_landing(self, episode: Episode) -> F64 {
  F64(@ms - timetable.turn(@yard, episode).landing_ms) / 1000.0
}

pub fn Morning.home(self, resident: Resident) -> Stance {
  standing(resident.home, @yard.lot_of(resident.home))
}

// The corner that two neighbors share is nearer than either block just when that block's alley wall
// can be seen. So sorting by it puts a resident in front of the right blocks, and behind the rest.
pub fn Morning.layer_place(self, resident: Resident) -> Place {
  if resident.is_on_roof() { return @home(resident).middle }
  @corner(resident.home, resident.side)
}

pub fn Morning.corner(self, block: Block, side: Side) -> Place {
  lot = @yard.lot_of(block)
  left_lot = if side == :right { lot } else { lot_beside(lot, :left) }
  Place { z: corner_distance }.turned(lot_angle(left_lot) + pi / 6.0)
}

// Residents pop out one by one at dawn, and go back in at the morning's end.
pub fn Morning.emergence(self, resident: Resident) -> F64 {
  if resident.is_on_roof() { return 1 }
  delay = 0.5 + F64(Int(resident) * 7 % 24) * 0.06
  left = F64(timetable.nightfall_ms(@yard)) / 1000.0 - @seconds()
  pop(@seconds(), delay, delay + 0.45) * pop(left, 0, 0.5)
}

pub fn Morning.sill(self, resident: Resident) -> Surface {
  size = @emergence(resident)
  @home(resident).sill(@lens, resident).scaled(size, size)
}

pub fn Morning.since_launch(self, knock_on: KnockOn) -> F64 {
  F64(@ms - timetable.launch_ms(@yard, knock_on)) / 1000.0
}

// It begins once the mishap has had its laugh, and is quick at first, while the camera's still
// there.
fn Morning.build_up(self, favor: Favor) -> BuildUp {
  knock_on = KnockOn.all.first_where(it => it.favor == favor and it.is_set_off(@yard))
    else return BuildUp {}
  (since, since_launch) = (@since_landing(:favor(knock_on.mishap())), @since_launch(knock_on))
  share = ramp(since, 1.5, since - since_launch)
  BuildUp {
    level: share.sqrt(),
    climax: ramp(since_launch, -1.2, 0),
    haste: 0.6 * share * since,
    since_launch: if since_launch < 0.0 { none } else { since_launch },
  }
}

fn Morning.cue(self, resident: Resident) -> Cue {
  var cue = Cue { seconds: @seconds() }
  for episode in episodes(@yard) {
    if episode.receiver() != resident { continue }
    since = @since_landing(episode)
    match episode {
      :favor(delivery) => {
        cue.favor = Landing(delivery.favor, since)
        cue.build_up = @build_up(delivery.favor)
      }
      :knock_on(flight) => cue.knock_on = Landing(flight.knock_on, since)
    }
  }

  cue
}

// Whoever the waltz reaches sways on their sill, along with any lipstick that they have on.
fn swayed(sill: Surface, cue: Cue) -> Surface {
  if cue.knock_on.landed() != :waltz { return sill }
  sill.turned(0.14 * (cue.knock_on.since() * 4.5).sin())
}

pub fn Morning.pose(self, resident: Resident) -> Surface { swayed(@sill(resident), @cue(resident)) }

pub fn Morning.draw_resident(self, edit sketch: Sketch, resident: Resident) {
  if @emergence(resident) < 0.2 { return }
  cue = @cue(resident)
  sketch.begin(swayed(@sill(resident), cue), 200 + Int(resident))
  figure.draw(edit sketch, resident, cue)
}

fn Morning.act(self, favor: Favor) -> Act {
  delivery = favor.delivery(@yard)
  receiver = delivery.receiver()
  (near, far) = (@sill(favor.sender), @pose(receiver))
  (x, y) = favor_landing(favor, receiver)
  since = @since_landing(:favor(delivery))
  Act {
    seconds: @seconds(),
    since,
    receiver,
    far_sill: near.locate(far.origin),
    target: near.locate(far.at(x, y)),
    is_smitten: since > 0.9 and story(delivery).ending == :better,
    build_up: @build_up(favor),
  }
}

pub fn Morning.draw_favor(self, edit sketch: Sketch, favor: Favor) {
  if @emergence(favor.sender) < 0.2 { return }
  sketch.begin(@sill(favor.sender), 240 + Int(favor))
  performance.draw(edit sketch, favor, @act(favor))
}
