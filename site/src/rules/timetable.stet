// When things happen in a morning, in milliseconds from dawn. A favor's times take no courtyard,
// which is how the residents keep their timing wherever they are. Knock-ons come after them all.
import ./cast { Favor }
import ./episodes { Episode, episodes }
import ./knock_ons { KnockOn, knock_on_count }
import ./yard { Yard }

const waking_ms = 3500
const turn_ms = 6500
const sending_ms = 2500
const knock_on_ms = 8000
const straining_ms = 1800
const closing_ms = 4500

const favors_end_ms = waking_ms + 6 * turn_ms

pub fn start_ms(favor: Favor) -> Size { waking_ms + Int(favor) * turn_ms }

pub fn landing_ms(favor: Favor) -> Size { start_ms(favor) + sending_ms }

pub fn turns_end_ms(yard: Yard) -> Size { favors_end_ms + knock_on_count(yard) * knock_on_ms }

pub fn nightfall_ms(yard: Yard) -> Size { turns_end_ms(yard) + closing_ms }

// The time for which an episode has the stage. Its place in the morning is counted from 0.
pub data Turn { place: Size, start_ms: Size, landing_ms: Size, end_ms: Size }

// By the residents' clocks, each turn takes five minutes.
pub fn Turn.clock(self) -> Text { "7:{(5 * @place).zero_pad(2)}" }

fn favor_turn(favor: Favor) -> Turn {
  start = start_ms(favor)
  Turn {
    place: Int(favor),
    start_ms: start,
    landing_ms: landing_ms(favor),
    end_ms: start + turn_ms,
  }
}

pub fn knock_on_turn(yard: Yard, knock_on: KnockOn) -> Turn {
  earlier = KnockOn.all.count(it => Int(it) < Int(knock_on) and it.is_set_off(yard))
  start = favors_end_ms + earlier * knock_on_ms
  Turn {
    place: Favor.all.size + earlier,
    start_ms: start,
    landing_ms: start + knock_on_ms / 2,
    end_ms: start + knock_on_ms,
  }
}

pub fn launch_ms(yard: Yard, knock_on: KnockOn) -> Size {
  knock_on_turn(yard, knock_on).start_ms + straining_ms
}

pub fn turn(yard: Yard, episode: Episode) -> Turn {
  match episode {
    :favor(delivery) => favor_turn(delivery.favor)
    :knock_on(flight) => knock_on_turn(yard, flight.knock_on)
  }
}

// The episode whose turn it is, if any.
pub fn episode_at(yard: Yard, ms: Int) -> Episode? {
  episodes(yard).first_where(it => turn(yard, it).start_ms <= ms < turn(yard, it).end_ms)
}

// The episodes that land after one moment, and no later than another.
pub fn landings(yard: Yard, from_ms: Int, to_ms: Int) -> List<Episode> {
  episodes(yard).filter(it => from_ms < turn(yard, it).landing_ms <= to_ms)
}

// The episodes whose turns begin at or between two moments.
pub fn beginnings(yard: Yard, from_ms: Int, to_ms: Int) -> List<Episode> {
  episodes(yard).filter(it => from_ms <= turn(yard, it).start_ms <= to_ms)
}

// Nothing is cut off by dawn or by nightfall, or lands while something else has the stage.
pub proof fn every_landing_has_the_stage(yard: Yard, episode: Episode) {
  require episode.happens_in(yard)

  spec landing = turn(yard, episode).landing_ms
  claim 0 < landing < nightfall_ms(yard) and episode_at(yard, landing) == episode

  prove every other in episodes(yard) {
    other == episode or not (turn(yard, other).start_ms <= landing < turn(yard, other).end_ms)
  } by {
    turns_never_overlap(yard, episode, other)
  }
}

proof fn turns_never_overlap(yard: Yard, one: Episode, other: Episode) {
  require one.happens_in(yard) and other.happens_in(yard)
  claim one == other
    or turn(yard, one).end_ms <= turn(yard, other).start_ms
    or turn(yard, other).end_ms <= turn(yard, one).start_ms
}

// Whatever is set off, no favor loses a moment of its turn.
pub proof fn favors_keep_their_turns(yard: Yard, favor: Favor, ms: Int) {
  spec start = 3500 + 6500 * Int(favor)
  claim (episode_at(yard, ms) == Episode.favor(favor.delivery(yard)))
    == (start <= ms < start + 6500)
  claim turn(yard, :favor(favor.delivery(yard))).landing_ms == start + 2500
}

// A knock-on comes after every favor, its own mishap included, and before the closing caption.
pub proof fn knock_ons_come_later(yard: Yard, knock_on: KnockOn, favor: Favor) {
  require knock_on.is_set_off(yard)

  spec own = knock_on_turn(yard, knock_on)
  claim favor_turn(favor).end_ms <= own.start_ms and own.end_ms <= turns_end_ms(yard)
  claim own.landing_ms == own.start_ms + 4000 and own.end_ms == own.start_ms + 8000
  claim own.start_ms < launch_ms(yard, knock_on) < own.landing_ms
}

pub proof fn knock_ons_keep_their_favors_order(yard: Yard, first: KnockOn, second: KnockOn) {
  require first.is_set_off(yard) and Int(first.favor) < Int(second.favor)
  claim knock_on_turn(yard, first).end_ms <= knock_on_turn(yard, second).start_ms
}

pub proof fn each_knock_on_adds_eight_seconds(yard: Yard) {
  claim nightfall_ms(yard) == 47_000 + 8000 * KnockOn.all.count(it => it.flight(yard) is not none)
}
