// Draws what flies in a knock-on.
import math { pi }
import ../favors/cat { biscuit, legs }
import ../favors/favor { hearts }
import ../favors/hat { top_hat }
import ../figures/creatures { gerald }
import ../figures/props { bubble_radius, soap_bubble, waltz, waltz_radius }
import ../figures/spots { cat_middle, flyer_landing, hat_middle }
import ../marker/colors { Color, brown, orange, plum, slate, white }
import ../marker/sketch { Sketch }
import ../rules/knock_ons { Flight, KnockOn }
import ../rules/sequels { sequel }
import ./landed_bubble
import ./landed_cat
import ./landed_gerald
import ./landed_hat
import ./landed_waltz

// The color of the drops, fur, suds, notes or soot that it leaves in its wake.
pub table wake_color(knock_on: KnockOn) -> Color {
  :gerald => brown
  :cat    => orange
  :bubble => white
  :waltz  => plum
  :hat    => slate
}

// Draws it round the surface's origin, `along` its flight from 0 to 1, and going toward `heading`.
pub fn draw_flying(edit sketch: Sketch, flight: Flight, along: F64, heading: F64, seconds: F64) {
  // These three are small, and the camera has drawn back.
  if flight.knock_on is :gerald | :cat | :hat {
    size = 1.0 + 0.6 * (pi * along).sin()
    sketch.surface = sketch.surface.scaled(size, size)
  }

  match flight.knock_on {
    :gerald => {
      sketch.surface = sketch.surface.turned(heading).scaled(1, -1)
      gerald(edit sketch)
    }
    :cat => {
      half_turns = if flight.receiver() == :chimney { 4.5 } else { 4.0 }
      sketch.surface =
        sketch.surface.turned(half_turns * pi * along).scaled(-1, 1).moved(0, -cat_middle)
      legs(edit sketch, (seconds * 24.0).sin())
      biscuit(edit sketch, orange, true, seconds)
    }
    :bubble => soap_bubble(edit sketch, (0, 0), bubble_radius, seconds)
    :waltz => waltz(edit sketch, (0, 0), waltz_radius, seconds)
    :hat => {
      half_turns = if flight.receiver() == :magician { 5.0 } else { 4.0 }
      sketch.surface = sketch.surface.turned(half_turns * pi * along).moved(0, -hat_middle)
      top_hat(edit sketch, 1)
    }
  }
}

// Draws it on its receiver's sill, some seconds after it has landed. A drawing starts from the spot
// where the flight ended, unless it has to sit in a cup, on a cushion or the like.
pub fn draw_landed(edit sketch: Sketch, flight: Flight, since: F64) {
  if since > 0.9 and sequel(flight).ending == :better { hearts(edit sketch, 200, since) }
  receiver = flight.receiver()
  spot = flyer_landing(flight.knock_on, receiver)
  match flight.knock_on {
    :gerald => landed_gerald.draw(edit sketch, receiver, spot, since)
    :cat => landed_cat.draw(edit sketch, receiver, spot, since)
    :bubble => landed_bubble.draw(edit sketch, receiver, spot, since)
    :waltz => landed_waltz.draw(edit sketch, receiver, spot, since)
    :hat => landed_hat.draw(edit sketch, receiver, spot, since)
  }
}
