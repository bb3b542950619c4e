// The spots on the figures where things land and set off. One drawing hands over to another there,
// so both take the spot from here. Where a figure's own shape has to meet a spot, as a cup does,
// picture/landings.tests and picture/flights.tests check that it still does.
import ../marker/wobble { Xy }
import ../rules/cast { Favor, Resident }
import ../rules/knock_ons { KnockOn }
import ./props { bubble_radius }

// Each of these is measured from its own figure's sill.
pub const bowl_rim: Xy = (26, 46)
pub const trombone_bell: Xy = (67, 58)
pub const beside_the_horn: Xy = (90, 80)
pub const chimney_mouth: Xy = (0, 48)

// The middle of a bubble that's being blown.
pub fn on_the_bell(radius: F64) -> Xy {
  (trombone_bell.0 + 0.5 * radius, trombone_bell.1 + 0.75 * radius)
}

// These two are drawn from their paws and their brim, but fly by their middles, this much higher.
pub const cat_middle = 20.0
pub const hat_middle = 15.0

fn above(spot: Xy, height: F64) -> Xy { (spot.0, spot.1 + height) }

// Where a favor lands, measured from its receiver's sill.
pub table favor_landing(favor: Favor, receiver: Resident) -> Xy {
  _     | :grump or :nurse => (57, 34)
  _     | :trombonist      => trombone_bell
  _     | :captain         => (40, 33)
  _     | :bust            => (31, 35)
  _     | :goldfish        => bowl_rim
  _     | :sweetheart      => (46, 43)
  _     | :bulldog         => (47, 32)
  :kiss | :cactus          => (31, 47)
  _     | :cactus          => (24, 56)
  :kiss | :widower         => (38, 44)
  _     | :widower         => (62, 27)
  _     | :diver           => (42, 48)
  _     | :gramophone      => (36, 24)
  _     | :granny          => (62, 19)
  _     | :magician        => (66, 48)
  _     | :banker          => (23, 63)
  _     | :chimney         => (0, 45)
  _     | :weathercock     => (0, 56)
  else                     => (68, 4)  // Just under the parrot's beak.
}

// Where a flyer's middle is as it sets off, measured from its source's sill.
pub table flyer_launch(knock_on: KnockOn) -> Xy {
  :gerald => bowl_rim
  :cat    => above(favor_landing(:cat, :weathercock), cat_middle)
  :bubble => on_the_bell(bubble_radius)
  :waltz  => beside_the_horn
  :hat    => above(favor_landing(:hat, :chimney), hat_middle)
}

// Where it is as it lands, measured from its receiver's sill.
pub table flyer_landing(knock_on: KnockOn, receiver: Resident) -> Xy {
  :gerald | :trombonist  => (69, 61)
  :gerald | :captain     => (74, 34)
  :gerald | _            => (59, 40)
  :cat    | :banker      => (52, 22)
  :cat    | :chimney     => (0, 62)
  :cat    | :granny      => (62, 38)
  :cat    | _            => (34, 42)
  :bubble | :grump       => (92, 30)
  :bubble | _            => (70, 48)
  :waltz  | _            => (72, 50)
  :hat    | :banker      => (38, 76)  // His block leans out over him.
  :hat    | :weathercock => (12, 72)
  :hat    | _            => (64, 33)
}
