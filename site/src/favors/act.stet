import ../figures/cue { BuildUp }
import ../marker/wobble { Xy }
import ../picture/easing { blend }
import ../rules/cast { Resident }

// One moment of a favor, as its sender sees it.
pub data Act {
  // The seconds since dawn, and since the favor landed, which is negative until it does.
  seconds: F64,
  since: F64,
  receiver: Resident,
  // The receiver's sill, and the spot where the favor lands, both measured from the sender's sill.
  far_sill: Xy,
  target: Xy,
  // Whether this is one of the better mornings, and the sender has woken up to it.
  is_smitten: Bool,
  build_up: BuildUp,
}

// A point on the arc of something that's thrown, which rises by `height` on the way.
pub fn lob(from: Xy, to: Xy, height: F64, along: F64) -> Xy {
  (blend(from.0, to.0, along), blend(from.1, to.1, along) + 4.0 * height * along * (1.0 - along))
}

expect lob((0, 0), (10, 4), 6, 0.5) == (5.0, 8.0) and lob((0, 0), (10, 4), 6, 1) == (10.0, 4.0)
