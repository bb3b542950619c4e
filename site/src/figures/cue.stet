import ../picture/easing { ramp }
import ../rules/cast { Favor }
import ../rules/knock_ons { KnockOn }

// How near a mishap is to setting off its knock-on. One that sets off nothing keeps the defaults.
pub data BuildUp {
  // These rise from 0 to 1, the first through the morning and the second just before the launch.
  level: F64 = 0.0,
  climax: F64 = 0.0,
  // The seconds that anything which spins has gained by speeding up.
  haste: F64 = 0.0,
  since_launch: F64? = none,
}

pub fn BuildUp.has_flown(self) -> Bool { @since_launch is not none }

// The level, until the launch relieves it.
pub fn BuildUp.strain(self) -> F64 {
  if @has_flown() { 0 } else { @level }
}

// A shiver from -1 to 1, which grows with the strain.
pub fn BuildUp.rattle(self, seconds: F64) -> F64 {
  @strain() * (0.5 + 0.5 * @climax) * (seconds * 26.0).sin()
}

// What a resident has to react to.
pub data Cue {
  // The time since dawn.
  seconds: F64,
  // What has reached them this morning, and how many seconds ago.
  got: Favor? = none,
  since: F64 = 0.0,
  build_up: BuildUp = BuildUp {},
  // The knock-on that has set off for them, and the seconds since it landed, which begin negative.
  knock_on: KnockOn? = none,
  since_knock_on: F64 = 0.0,
}

pub fn Cue.hit_by(self) -> KnockOn? {
  if @since_knock_on < 0.0 { none } else { @knock_on }
}

// A shudder from -1 to 1, which starts when something arrives and soon dies away.
pub fn Cue.jolt(self) -> F64 { (@since * 22.0).sin() * ramp(@since, 1.3, 0) }
