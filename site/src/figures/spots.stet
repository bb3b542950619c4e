// The spots on the figures where things land and set off.
import ../marker/wobble { Xy }
import ../rules/cast { Favor, Resident }
import ../rules/knock_ons { KnockOn }

// Where a favor lands, measured from its receiver's sill.
pub table favor_landing(favor: Favor, receiver: Resident) -> Xy {
  _     | :grump or :nurse => (57, 34)
  _     | :trombonist      => (67, 58)
  _     | :captain         => (40, 33)
  _     | :bust            => (31, 35)
  _     | :goldfish        => (26, 46)
  _     | :sweetheart      => (46, 43)
  _     | :bulldog         => (47, 32)
  :kiss | :cactus          => (31, 47)
  _     | :cactus          => (24, 56)
  :kiss | :widower         => (38, 44)
  _     | :widower         => (62, 27)
  _     | :diver           => (42, 48)
  _     | :gramophone      => (36, 24)
  _     | :granny          => (62, 19)
  _     | :magician        => (66, 48)
  _     | :banker          => (23, 63)
  _     | :chimney         => (0, 45)
  _     | :weathercock     => (0, 56)
  else                     => (68, 4)  // Just under the parrot's beak.
}

// Where a flyer's middle is as it sets off, measured from its source's sill.
pub table flyer_launch(knock_on: KnockOn) -> Xy {
  :gerald => (26, 46)
  :cat    => (0, 76)
  :bubble => (89, 91)
  :waltz  => (90, 80)
  :hat    => (0, 60)
}

// Where it is as it lands, measured from its receiver's sill.
pub table flyer_landing(knock_on: KnockOn, receiver: Resident) -> Xy {
  :gerald | :trombonist  => (69, 61)
  :gerald | :captain     => (74, 34)
  :gerald | _            => (59, 40)
  :cat    | :banker      => (52, 22)
  :cat    | :chimney     => (0, 62)
  :cat    | :granny      => (62, 38)
  :cat    | _            => (34, 42)
  :bubble | :grump       => (92, 30)
  :bubble | _            => (70, 48)
  :waltz  | _            => (72, 50)
  :hat    | :banker      => (38, 76)  // His block leans out over him.
  :hat    | :weathercock => (12, 72)
  :hat    | _            => (64, 33)
}
