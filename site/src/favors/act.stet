import ../figures/cue { BuildUp }
import ../marker/wobble { Xy }
import ../picture/easing { blend }
import ../rules/cast { Favor, Resident }

// One moment of a favor, as its sender sees it.
pub data Act {
  // The seconds since dawn, and since the favor landed, which is negative until it does.
  seconds: F64,
  since: F64,
  receiver: Resident,
  // The receiver's sill, and the spot where the favor lands, both measured from the sender's sill.
  far_sill: Xy,
  target: Xy,
  // Whether this is one of the better mornings, and the sender has woken up to it.
  is_smitten: Bool,
  build_up: BuildUp,
}

// Where a favor lands on a resident, measured from that resident's own sill.
pub table landing_spot(receiver: Resident, favor: Favor) -> Xy {
  :grump or :nurse | _     => (57, 34)
  :trombonist      | _     => (67, 58)
  :captain         | _     => (40, 33)
  :bust            | _     => (31, 35)
  :goldfish        | _     => (26, 46)
  :sweetheart      | _     => (46, 43)
  :bulldog         | _     => (47, 32)
  :cactus          | :kiss => (31, 47)
  :cactus          | _     => (24, 56)
  :widower         | :kiss => (38, 44)
  :widower         | _     => (62, 27)
  :diver           | _     => (42, 48)
  :gramophone      | _     => (36, 24)
  :granny          | _     => (62, 19)
  :magician        | _     => (66, 48)
  :banker          | _     => (23, 63)
  :chimney         | _     => (0, 45)
  :weathercock     | _     => (0, 56)
  else                     => (68, 4)  // Just under the parrot's beak.
}

// A point on the arc of something that's thrown, which rises by `height` on the way.
pub fn lob(from: Xy, to: Xy, height: F64, along: F64) -> Xy {
  (blend(from.0, to.0, along), blend(from.1, to.1, along) + 4.0 * height * along * (1.0 - along))
}

expect lob((0, 0), (10, 4), 6, 0.5) == (5.0, 8.0) and lob((0, 0), (10, 4), 6, 1) == (10.0, 4.0)
