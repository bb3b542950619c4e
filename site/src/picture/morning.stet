// Puts the residents at their windows, wherever their blocks stand.
import math { pi }
import ../favors/act { Act, landing_spot }
import ../favors/favor as performance
import ../figures/cue { BuildUp, Cue, Landing }
import ../figures/resident as figure
import ../flyers/flyer
import ../marker/bubble
import ../marker/sketch { Sketch }
import ../marker/surface { Point, Surface }
import ../rules/cast { Favor, Resident }
import ../rules/episodes { Episode, episodes }
import ../rules/knock_ons { Flight, KnockOn }
import ../rules/stories { story }
import ../rules/timetable
import ../rules/yard { Block, Side, Yard, lot_beside }
import ./camera { Lens, Place }
import ./course { Course, progress }
import ./easing { ease, pop, ramp }
import ./ground { lot_angle }
import ./stance { Stance, Wall, standing }

// How far from the courtyard's middle two neighbors' center lines cross.
const corner_distance = 392.0

// A morning's picture depends on nothing else, so the same courtyard always gives the same one.
pub data Morning { yard: Yard, lens: Lens, ms: Size }

fn Morning.seconds(self) -> F64 { F64(@ms) / 1000.0 }

// It's negative until the favor or the knock-on lands.
fn Morning.since_landing(self, episode: Episode) -> F64 {
  F64(@ms - timetable.turn(@yard, episode).landing_ms) / 1000.0
}

fn Morning.home(self, resident: Resident) -> Stance {
  standing(resident.home, @yard.lot_of(resident.home))
}

// The corner that two neighbors share is nearer than either block just when that block's alley wall
// can be seen. So sorting by it puts a resident in front of the right blocks, and behind the rest.
pub fn Morning.layer_place(self, resident: Resident) -> Place {
  if resident.is_on_roof() { return @home(resident).middle }
  @corner(resident.home, resident.side)
}

fn Morning.corner(self, block: Block, side: Side) -> Place {
  lot = @yard.lot_of(block)
  left_lot = if side == :right { lot } else { lot_beside(lot, :left) }
  Place { z: corner_distance }.turned(lot_angle(left_lot) + pi / 6.0)
}

// Residents pop out one by one at dawn, and go back in at the morning's end.
fn Morning.emergence(self, resident: Resident) -> F64 {
  if resident.is_on_roof() { return 1 }
  delay = 0.5 + F64(Int(resident) * 7 % 24) * 0.06
  left = F64(timetable.nightfall_ms(@yard)) / 1000.0 - @seconds()
  pop(@seconds(), delay, delay + 0.45) * pop(left, 0, 0.5)
}

fn Morning.sill(self, resident: Resident) -> Surface {
  size = @emergence(resident)
  @home(resident).sill(@lens, resident).scaled(size, size)
}

fn Morning.since_launch(self, knock_on: KnockOn) -> F64 {
  F64(@ms - timetable.launch_ms(@yard, knock_on)) / 1000.0
}

// It begins once the mishap has had its laugh, and is quick at first, while the camera's still
// there.
fn Morning.build_up(self, favor: Favor) -> BuildUp {
  knock_on = KnockOn.all.first_where(it => it.favor == favor and it.is_set_off(@yard))
    else return BuildUp {}
  (since, since_launch) = (@since_landing(:favor(knock_on.mishap())), @since_launch(knock_on))
  share = ramp(since, 1.5, since - since_launch)
  BuildUp {
    level: share.sqrt(),
    climax: ramp(since_launch, -1.2, 0),
    haste: 0.6 * share * since,
    since_launch: if since_launch < 0.0 { none } else { since_launch },
  }
}

fn Morning.cue(self, resident: Resident) -> Cue {
  var cue = Cue { seconds: @seconds() }
  for episode in episodes(@yard) {
    if episode.receiver() != resident { continue }
    since = @since_landing(episode)
    match episode {
      :favor(delivery) => {
        cue.favor = Landing(delivery.favor, since)
        cue.build_up = @build_up(delivery.favor)
      }
      :knock_on(flight) => cue.knock_on = Landing(flight.knock_on, since)
    }
  }

  cue
}

// Whoever the waltz reaches sways on their sill, along with any lipstick that they have on.
fn swayed(sill: Surface, cue: Cue) -> Surface {
  if cue.knock_on.landed() != :waltz { return sill }
  sill.turned(0.14 * (cue.knock_on.since() * 4.5).sin())
}

fn Morning.pose(self, resident: Resident) -> Surface { swayed(@sill(resident), @cue(resident)) }

pub fn Morning.draw_resident(self, edit sketch: Sketch, resident: Resident) {
  if @emergence(resident) < 0.2 { return }
  cue = @cue(resident)
  sketch.begin(swayed(@sill(resident), cue), 200 + Int(resident))
  figure.draw(edit sketch, resident, cue)
}

fn Morning.act(self, favor: Favor) -> Act {
  delivery = favor.delivery(@yard)
  receiver = delivery.receiver()
  (near, far) = (@sill(favor.sender), @pose(receiver))
  (x, y) = landing_spot(receiver, favor)
  since = @since_landing(:favor(delivery))
  Act {
    seconds: @seconds(),
    since,
    receiver,
    far_sill: near.locate(far.origin),
    target: near.locate(far.at(x, y)),
    is_smitten: since > 0.9 and story(delivery).ending == :better,
    build_up: @build_up(favor),
  }
}

pub fn Morning.draw_favor(self, edit sketch: Sketch, favor: Favor) {
  if @emergence(favor.sender) < 0.2 { return }
  sketch.begin(@sill(favor.sender), 240 + Int(favor))
  performance.draw(edit sketch, favor, @act(favor))
}

// The knock-ons that are in the air, or have landed.
pub fn Morning.flights(self) -> List<Flight> {
  KnockOn.all.filter(it => @since_launch(it) >= 0.0).filter_map(it => it.flight(@yard))
}

// A flyer is sorted with the alley that it's in, or the roof that it's over. Out in the street,
// it's in front of its block just when the street wall can be seen.
pub fn Morning.flyer_place(self, flight: Flight) -> Place {
  (knock_on, stance) = (flight.knock_on, @home(flight.knock_on.source))
  place = Course(@yard, flight).at(progress(@yard, knock_on, @ms))
  offset = (place - stance.middle).turned(-stance.heading)
  beside = if offset.x.abs() > Wall.street.half_width {
    @corner(stance.block, if offset.x < 0.0 { :left } else { :right })
  } else {
    stance.middle
  }

  if offset.z > Wall.left.half_width { beside + stance.middle * 0.5 } else { beside }
}

// Figures face the viewer, so each end of a course is bent to meet its figure as that's drawn.
fn Morning.flyer_point(self, flight: Flight, along: F64) -> Point {
  (knock_on, receiver, path) = (flight.knock_on, flight.receiver(), Course(@yard, flight))
  (from, to) = (flyer.launch_spot(knock_on), flyer.landing_spot(knock_on, receiver))
  @lens.project(path.at(along))
    + (@sill(knock_on.source).at(from.0, from.1) - @lens.project(path.from)) * ease(along, 0.3, 0)
    + (@sill(receiver).at(to.0, to.1) - @lens.project(path.to)) * ease(along, 0.7, 1)
}

pub fn Morning.draw_flyer(self, edit sketch: Sketch, flight: Flight) {
  if @emergence(flight.receiver()) < 0.2 { return }
  (sill, along) = (@pose(flight.receiver()), progress(@yard, flight.knock_on, @ms))
  sketch.begin(sill, 260 + Int(flight.knock_on))
  if along == 1.0 {
    return flyer.draw_landed(edit sketch, flight, @since_landing(:knock_on(flight)))
  }

  sketch.surface = Surface { ..sill, origin: @flyer_point(flight, along) }
  for lag in [0.06, 0.09, 0.12, 0.15, 0.18].filter(it => it < along < 1.0) {
    (x, y) = sketch.surface.locate(@flyer_point(flight, along - lag))
    sketch.dot(x, y, 6.0 - 22.0 * lag, color: flyer.wake_color(flight.knock_on))
  }

  (behind, below) = sketch.surface.locate(@flyer_point(flight, along - 0.01))
  flyer.draw_flying(edit sketch, flight, along, (-below).atan2(-behind), @seconds())
}

// What the receiver has to say about whatever has just landed.
pub fn Morning.draw_cry(self, edit sketch: Sketch) {
  episode = timetable.episode_at(@yard, @ms) else return
  since = @since_landing(episode)
  if since < 0.2 { return }
  receiver = episode.receiver()
  (x, y, rise) = cry_spot(episode)
  sketch.begin(@sill(receiver).moved(x, y), 250)
  bubble.say_aside(edit sketch, episode.story().cry, pop(since, 0.15, 0.5), rise)
}

// Where a bubble's tail ends, from the speaker's sill, and how much higher its middle is. It hangs
// out in the alley, between one floor's faces and the next's.
fn cry_spot(episode: Episode) -> (F64, F64, F64) {
  match (episode.receiver(), episode) {
    // These go below, since above there's a spout, a cat in mid leap, or a cat on a plank.
    (:trombonist, _) => (48, 14, -22)
    (:parrot, :favor(_)) => (34, 4, -32)
    (:goldfish, :knock_on(_)) => (54, 14, -22)
    // These leave room to loop the loop, wear a cat, hang from a perch, and float off a shelf.
    (:goldfish, :favor(delivery)) if delivery.favor == :coffee => (44, 86, 26)
    (:banker, _) => (60, 60, 34)
    (:parrot, _) => (86, 2, 24)
    (:bust, :knock_on(_)) => (100, 74, 30)
    // Nobody lives below the first floor.
    (speaker, _) if speaker.floor == 1 => (34, 4, -32)
    // These are low, to miss the faces on the far side of the courtyard.
    (:granny, _) => (52, 64, 26)
    (speaker, _) if speaker.is_on_roof() => (38, 62, 26)
    else => (46, 74, 30)
  }
}
