// Picks the drawing for a favor.
import ../figures/person { heart }
import ../marker/sketch { Sketch }
import ../picture/easing { cycle, hump, ramp }
import ../rules/cast { Favor }
import ./act { Act }
import ./cat
import ./coffee
import ./hat
import ./kiss
import ./pancake
import ./shave

pub fn draw(edit sketch: Sketch, favor: Favor, act: Act) {
  if act.is_smitten { hearts(edit sketch, act.far_sill.0, act.since) }
  match favor {
    :coffee => coffee.draw(edit sketch, act)
    :kiss => kiss.draw(edit sketch, act)
    :cat => cat.draw(edit sketch, act)
    :shave => shave.draw(edit sketch, act)
    :pancake => pancake.draw(edit sketch, act)
    :hat => hat.draw(edit sketch, act)
  }
}

pub fn hearts(edit sketch: Sketch, span: F64, since: F64) {
  for i, across in [0.2, 0.5, 0.3, 0.6, 0.25, 0.45] {
    along = cycle(since * 0.3, i, 6)
    x = span * across + 8.0 * (along * 8.0).sin()
    heart(edit sketch, x, 60.0 + 85.0 * along, 1.2 * hump(along, 0, 1) * ramp(since, 0.9, 1.4))
  }
}
