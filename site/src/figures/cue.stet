import ../picture/easing { ease, ramp }
import ../rules/cast { Favor }
import ../rules/knock_ons { KnockOn }

// How near a mishap is to setting off its knock-on. One that sets off nothing keeps the defaults.
pub data BuildUp {
  // These rise from 0 to 1, the first through the morning and the second just before the launch.
  level: F64 = 0.0,
  climax: F64 = 0.0,
  // The seconds that anything which spins has gained by speeding up.
  haste: F64 = 0.0,
  since_launch: F64? = none,
}

pub fn BuildUp.has_flown(self) -> Bool { @since_launch is not none }

// The level, until the launch relieves it.
pub fn BuildUp.strain(self) -> F64 {
  if @has_flown() { 0 } else { @level }
}

// A shiver from -1 to 1, which grows with the strain.
pub fn BuildUp.rattle(self, seconds: F64) -> F64 {
  @strain() * (0.5 + 0.5 * @climax) * (seconds * 26.0).sin()
}

// The favor or the knock-on that's bound for a resident this morning, if there is one.
pub type Landing<T: Copy + Equal> {
  sent: T? = none,
  // The seconds from the moment that it lands, which are negative before that.
  clock: F64 = 0.0,
}

pub fn Landing.new(take sent: T?, clock: F64) -> Landing<T> { Landing { sent, clock } }

// What has landed, and how many seconds ago. They're none and 0 until something does.
pub fn Landing.landed(self) -> T? {
  if @clock < 0.0 { none } else { @sent }
}

pub fn Landing.since(self) -> F64 { max(@clock, 0.0) }

// How ready they are for something that they hear coming. If that's what is on its way, this rises
// from 0 to 1 between two times, which count from its landing.
pub fn Landing.readiness(self, expected: T, start: F64, end: F64) -> F64 {
  if @sent == expected { ease(@clock, start, end) } else { 0.0 }
}

// What a resident has to react to.
pub data Cue {
  // The time since dawn.
  seconds: F64,
  favor: Landing<Favor> = Landing {},
  build_up: BuildUp = BuildUp {},
  knock_on: Landing<KnockOn> = Landing {},
}

// A shudder from -1 to 1, which starts when a favor lands and soon dies away.
pub fn Cue.jolt(self) -> F64 { (@favor.since() * 22.0).sin() * ramp(@favor.since(), 1.3, 0) }
