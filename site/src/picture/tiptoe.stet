// How a block gets up, tiptoes and shushes.
import math { pi }
import ../marker/bubble
import ../marker/colors { crimson, white }
import ../marker/sketch { Sketch, ring }
import ../marker/surface { upright }
import ../rules/night { Walk, hitching_ms }
import ../rules/walk { route, ticks_per_leg, ticks_per_step }
import ../rules/yard { Block, Yard }
import ./camera { Lens, Place }
import ./easing { ease, pop, turn_between }
import ./ground { lot_angle }
import ./stance { Stance, build, hem_height }

const leg_lift = 54.0

// A block that has been woken gets halfway up. `rousing` is from 0 to 1.
pub fn roused(stance: Stance, rousing: F64) -> Stance {
  hitch = max(stance.hitch, 0.55 * ease(rousing, 0, 1))
  Stance { ..stance, hitch, middle: stance.middle + Place { y: leg_lift * (hitch - stance.hitch) } }
}

pub fn steps_taken(walk: Walk) -> Int { walk.tick() / ticks_per_step }

pub fn walking(block: Block, yard: Yard, walk: Walk) -> Stance {
  path = route(yard, walk.swap, block)
  tick = walk.sneaking_tick()
  (sets_off, arrives) = (path.waiting_legs(), path.leg_count() - path.waiting_legs())
  legs = F64(tick) / F64(ticks_per_leg)
  stride = if F64(sets_off) < legs < F64(arrives) {
    (F64(tick) * pi / F64(ticks_per_step)).sin()
  } else {
    0.0
  }

  hitch = ease(F64(min(walk.ms, walk.whole_ms - walk.ms)), 0, F64(hitching_ms))
  position = walk.position(yard, block)
  (from, to) = (lot_angle(path.from), lot_angle(path.to))
  Stance {
    block,
    middle: Place { x: F64(position.x), z: F64(position.z) } / F64(ticks_per_leg)
      + Place { y: leg_lift * hitch + 12.0 * stride.abs() },
    heading: from + turn_between(from, to) * ease(legs, F64(sets_off), F64(arrives)),
    lean: build(block).lean * (1.0 - hitch) + Place { x: 13.0 * stride * hitch },
    hitch,
    stride,
  }
}

// Like any actor, a walker favors the audience, and whisks through the angles that hide its face.
pub fn facing(stance: Stance, viewer: F64) -> Stance {
  var heading = stance.heading
  for _ in 0..3 {
    heading -= 0.45 * stance.hitch * (2.0 * (heading - viewer - 0.25)).sin()
  }

  Stance { ..stance, heading }
}

pub fn shadow(edit sketch: Sketch, lens: Lens, stance: Stance) {
  if stance.hitch == 0.0 { return }
  sketch.begin(lens.ground(Place { ..stance.middle, y: 0 }, stance.heading), 300)
  sketch.scribble(ring(0, 0, 66, 44, 10), colors.slate, 5)
}

// Two thin legs in striped socks. It lifts each knee high, and stands on the other toe.
pub fn legs(edit sketch: Sketch, lens: Lens, stance: Stance) {
  if stance.hitch == 0.0 { return }
  hip = stance.middle.y + hem_height * stance.hitch + 24.0
  below = lens.project(Place { ..stance.middle, y: 0 })
  for side in [-1.0, 1.0] {
    raised = max(0.0, side * stance.stride)
    toe = 30.0 * raised

    // The feet are a little toward the viewer, or the block would hide them.
    sketch.begin(
      upright(below, lens.scale).scaled(side, 1).moved(22, -30.0 * lens.camera.tilt),
      301,
    )
    knee = (3.0 + 22.0 * raised, (hip + toe) / 2.0)
    sketch.tube([(0, hip), knee, (0, toe + 18.0)], white, 8)
    for along in [0.3, 0.75] {
      (x, y) = (knee.0 * along, toe + 18.0 + (knee.1 - toe - 18.0) * along)
      sketch.line([(x - 2.0, y), (x + 2.0, y)], color: crimson, width: 5)
    }

    sketch.blob(
      [(-8, toe + 20.0), (7, toe + 21.0), (12, toe + 8.0), (10, toe - 2.0), (0, toe + 7.0)],
      build(stance.block).door,
      width: 3.5,
    )
  }
}

// One walker creaks, and the other shushes it. Then they change parts.
pub data Remark { block: Block, text: Text, age: F64 }

pub fn remark(walk: Walk) -> Remark? {
  lines = ["CREAK", "SHHH!", "CLINK", "SHHHH!"]
  turn = F64(walk.ms - hitching_ms) / F64(walk.whole_ms - 2 * hitching_ms) * F64(lines.size)
  index = try turn.floor().to_int(low: 0, high: lines.size - 1)
  block = if index is 0 | 3 { walk.swap.first } else { walk.swap.second }
  Remark { block, text: lines[index], age: turn - F64(index) }
}

pub fn Remark.is_shush(self) -> Bool { @text.starts_with("SH") }

pub fn say(edit sketch: Sketch, lens: Lens, stance: Stance, said: Remark) {
  mouth = lens.project(stance.place(Place { y: stance.height() - 70.0 }))

  // The bubble goes on the side that's away from the other walker.
  side = if mouth.x < lens.size.x / 2.0 { 1.0 } else { -1.0 }
  sketch.begin(upright(mouth, lens.scale).scaled(side, 1).moved(-112, 30), 302)
  bubble.say(edit sketch, said.text, 1.7 * pop(said.age, -0.02, 0.25))
}
