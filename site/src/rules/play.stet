// The round of mornings and nights.
import ./cast { Favor }
import ./episodes { Episode, episodes }
import ./knock_ons { Flight }
import ./night { Night, Walk }
import ./timetable
import ./yard { Block, Swap, Yard }

// The most time that the page lets pass at once. A hidden tab gets no frames, and shouldn't find
// that it has missed the morning, or that two blocks have changed places unseen.
pub const longest_frame_ms = 250

pub type Play {
  pub readonly yard: Yard = Yard(),
  pub readonly day: Int = 1,
  // How far the morning has got, or none at night.
  pub readonly morning_ms: Size? = 0,
  pub readonly night: Night = Night(),
  // If a dawn is waiting for the walkers, the courtyard that was planned when it was asked for.
  pub readonly dawn_due_on: Yard? = none,
  // What has been seen to land since the last dawn, and whose turns have begun.
  pub readonly seen: List<Episode> = [],
  pub readonly begun: List<Episode> = [],
}
  // The sun never catches a block out walking.
  claim @morning_ms is none or @night.is_still()
  // Nothing is left over from one night to the next, which would then end or begin by itself.
  claim @morning_ms is none or (@night.picked is none and @dawn_due_on is none)
  // Nor is any step, so Undo can't reach back into an earlier night.
  claim @morning_ms is none or @night.earlier_plans.is_empty()
  // Whatever changes the plan has to call off a waiting dawn.
  claim if @dawn_due_on is some(asked_for) { asked_for == @night.planned(@yard) }
  // The diary never tells of another morning's courtyard.
  claim @morning_ms is none or every episode in @seen { episode.happens_in(@yard) }

pub fn Play.new() -> Play { Play {} }

pub fn Play.is_night(self) -> Bool { @morning_ms is none }

pub fn Play.is_dawn_due(self) -> Bool { @dawn_due_on is not none }

pub fn Play.walk(self) -> Walk? { @night.walk(@yard) }

pub fn Play.planned_yard(self) -> Yard { @night.planned(@yard) }

pub fn Play.current_episode(self) -> Episode? { timetable.episode_at(@yard, try @morning_ms) }

// The diary's lines. A knock-on is a surprise until there's reason to expect it.
pub fn Play.listed(self) -> List<Episode> {
  claim every favor: Favor { result.has(:favor(favor.delivery(@yard))) }
  claim every flight: Flight {
    is_expected = @seen.has(:favor(flight.knock_on.mishap())) or @begun.has(:knock_on(flight))
    result.has(:knock_on(flight)) == (flight.knock_on.flight(@yard) == flight and is_expected)
  }

  episodes(@yard).filter(episode => match episode {
    :favor(_) => true
    :knock_on(flight) => @seen.has(:favor(flight.knock_on.mishap())) or @begun.has(episode)
  })
}

// All that may happen to the blocks in some time: a walk goes on, at twice its pace at most, or it
// reaches its end and the pair's lots are swapped, or a pair that was called off on its lots sits
// down again. Any new walk begins at its beginning.
// motion.stet proves from this that no block jumps.
pub spec fn Play.follows(self, before: Play, ms: Size) -> Bool {
  is_fresh = (@walk()?.ms else 0) == 0
  walk = before.walk() else return @yard == before.yard and is_fresh
  if before.night.called_off is not none {
    sinks = @walk() is some(lower) and lower.swap == walk.swap and lower.ms == walk.ms - ms
    return @yard == before.yard and (sinks or (walk.ms <= ms and is_fresh))
  }

  furthest = walk.ms + 2 * ms
  goes_on = @walk() is some(later) and later.swap == walk.swap and walk.ms <= later.ms <= furthest
  (goes_on and @yard == before.yard)
    or (walk.whole_ms <= furthest and @yard == before.yard.after(walk.swap) and is_fresh)
}

pub fn Play.pick(edit self, block: Block) {
  claim identical(self, Play { ..old self, night: @night, dawn_due_on: none })
  claim @follows(old self, 0)
  claim @night.picked
    == (if @is_night() and old @night.picked is none { some(block) } else { none })
  claim if old @night.picked is some(first) and first != block {
    @planned_yard() == (old @planned_yard()).after(Swap { first, second: block })
      and @night.earlier_plans == old @night.earlier_plans + [old @planned_yard()]
  } else {
    @planned_yard() == old @planned_yard() and @night.earlier_plans == old @night.earlier_plans
  }

  if @is_night() {
    @dawn_due_on = none
    @night.pick(@yard, block)
  }
}

pub fn Play.drop_pick(edit self) {
  claim identical(self, Play { ..old self, night: @night })
  claim @follows(old self, 0)
  claim @night.picked is none and @planned_yard() == old @planned_yard()
  claim @night.earlier_plans == old @night.earlier_plans

  @night.drop_pick()
}

pub fn Play.put_back(edit self) {
  claim identical(self, Play { ..old self, night: @night, dawn_due_on: none })
  claim @follows(old self, 0)
  claim if @is_night() { @planned_yard() == Yard() }
  claim if @is_night() {
    @night.earlier_plans == old @night.earlier_plans + [old @planned_yard()]
  }

  if @is_night() {
    @dawn_due_on = none
    @night.put_back(@yard)
  }
}

pub fn Play.undo(edit self) {
  claim if old @night.picked is none and old @night.earlier_plans.is_empty() {
    identical(self, old self)
  } else {
    identical(self, Play { ..old self, night: @night, dawn_due_on: none })
  }

  claim @follows(old self, 0)
  claim @night.picked is none
  claim if old @night.picked is none and old @night.earlier_plans.last() is some(plan) {
    @planned_yard() == plan and @night.earlier_plans + [plan] == old @night.earlier_plans
  } else {
    @night.swaps == old @night.swaps and @night.earlier_plans == old @night.earlier_plans
  }

  // The button is off just when a press would do nothing.
  claim old @night.can_undo() == (self != old self)

  if @night.can_undo() {
    @dawn_due_on = none
    @night.undo(@yard)
  }
}

pub fn Play.skip_to_night(edit self) {
  claim identical(self, Play { ..old self, morning_ms: none })

  @morning_ms = none
}

pub fn Play.ask_for_dawn(edit self) {
  claim identical(self, Play { ..old self, night: @night, dawn_due_on: @dawn_due_on })
  claim @dawn_due_on == (if @is_night() { some(old @planned_yard()) } else { none })
  claim @follows(old self, 0)
  claim @planned_yard() == old @planned_yard()
  claim @night.earlier_plans == old @night.earlier_plans

  if @is_night() { @dawn_due_on = @planned_yard() }
  @night.drop_pick()
}

// Winds the morning back or forward to an episode's turn.
pub fn Play.wind_to(edit self, episode: Episode) {
  claim identical(self, Play { ..old self, morning_ms: @morning_ms })
  claim if old @is_night() {
    @is_night()
  } else {
    @morning_ms == timetable.turn(@yard, episode).start_ms
  }

  if not @is_night() { @morning_ms = timetable.turn(@yard, episode).start_ms }
}

// Lets time pass, and returns what landed meanwhile.
pub fn Play.advance(edit self, ms: Size) -> List<Episode> {
  claim @follows(old self, ms)
  claim @planned_yard() == old @planned_yard()
  claim if @is_night() { @night.earlier_plans == old @night.earlier_plans }
  claim if not old @is_night() { @yard == old @yard }
  claim if old @morning_ms is some(from) {
    every episode: Episode {
      is_due = from < timetable.turn(@yard, episode).landing_ms <= from + ms
      result.has(episode) == (episode.happens_in(@yard) and is_due)
    }
  }

  // Whatever they set off, the favors keep their own times.
  claim if old @morning_ms is some(from) {
    every favor: Favor {
      result.has(:favor(favor.delivery(@yard))) == (from < timetable.landing_ms(favor) <= from + ms)
    }
  } else {
    result.is_empty()
  }

  // The diary gains just what has landed, and loses nothing until the next dawn.
  claim if not old @is_night() {
    every episode: Episode {
      @seen.has(episode) == ((old @seen).has(episode) or result.has(episode))
    }
  }

  claim if old @morning_ms is some(from) {
    every episode: Episode {
      begins = from <= timetable.turn(@yard, episode).start_ms <= from + ms
      @begun.has(episode) == ((old @begun).has(episode) or (episode.happens_in(@yard) and begins))
    }
  }

  // A morning's clock keeps time until night falls.
  claim if old @morning_ms is some(from) {
    if from + ms < timetable.nightfall_ms(@yard) { @morning_ms == from + ms } else { @is_night() }
  }

  // Dawn comes just when it has been asked for and everyone has sat down, on the planned courtyard.
  claim if old @is_night() {
    if old @is_dawn_due() and @night.is_still() {
      self == Play { yard: old @planned_yard(), day: @day } and @day == old @day + 1
    } else {
      @is_night() and @dawn_due_on == old @dawn_due_on and @day == old @day
    }
  }

  // No dawn comes on a courtyard that it wasn't asked for.
  claim if old @is_night() and not @is_night() { old @dawn_due_on == @yard }

  before = @morning_ms else {
    @advance_night(ms)
    return []
  }

  now = before + ms
  @morning_ms = if now < timetable.nightfall_ms(@yard) { now } else { none }
  landed = timetable.landings(@yard, before, now)
  @seen.append(landed.filter(episode => not @seen.has(episode)))
  @begun.append(timetable.beginnings(@yard, before, now).filter(it => not @begun.has(it)))
  landed
}

fn Play.advance_night(edit self, ms: Size) {
  require @is_night()

  @night.advance(edit @yard, ms)
  if @is_dawn_due() and @night.is_still() { self = Play { yard: @yard, day: @day + 1 } }
}
