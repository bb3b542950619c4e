import ../picture/easing { ramp }
import ../rules/cast { Favor }

// What a resident has to react to.
pub data Cue {
  // The time since dawn.
  seconds: F64,
  // What has reached them this morning, and how many seconds ago.
  got: Favor? = none,
  since: F64 = 0.0,
}

// A shudder from -1 to 1, which starts when something arrives and soon dies away.
pub fn Cue.jolt(self) -> F64 { (@since * 22.0).sin() * ramp(@since, 1.3, 0) }
