// The face, arms and petticoat that a block has at night. They're drawn on its walls.
import ../marker/colors { crimson, white }
import ../marker/sketch { Sketch }
import ./stance { Stance, build, hem_height, sill_height }

pub type Face = hidden | asleep | awake | shushing

// The top two windows are its eyes.
pub fn draw(edit sketch: Sketch, stance: Stance, face: Face) {
  if face == :hidden { return }
  sill = sill_height(stance.block.floors)
  for x in [-32.0, 32.0] {
    if face == :asleep {
      sketch.box(
        x - 18.0,
        sill,
        x + 18.0,
        sill + 50.0,
        build(stance.block).color.mixed(white, 0.7),
        width: 3.8,
      )
      sketch.curve([(x - 13.0, sill + 26.0), (x, sill + 15.0), (x + 13.0, sill + 26.0)], width: 4.5)
    } else {
      sketch.oval(x, sill + 26.0, 25, 31, white, width: 4.5)
      sketch.dot(x + 11.0 * stance.stride, sill + 22.0, 9)
    }
  }

  if face == :shushing {
    sketch.oval(0, sill - 17.0, 15, 9, crimson, width: 4)
  } else {
    sketch.curve([(-14, sill - 13.0), (0, sill - 21.0), (14, sill - 13.0)], width: 4.5)
  }

  if stance.hitch > 0.2 {
    hold_hem(edit sketch, stance, -1)
    if face == :shushing {
      raise_finger(edit sketch, stance, sill - 17.0)
    } else {
      hold_hem(edit sketch, stance, 1)
    }
  }
}

fn hold_hem(edit sketch: Sketch, stance: Stance, side: F64) {
  hem = hem_height * stance.hitch + 8.0
  sketch.tube(
    [(68.0 * side, 128), (82.0 * side, 92), (70.0 * side, hem)],
    build(stance.block).color,
    7,
  )
  sketch.oval(68.0 * side, hem, 10, 10, white, width: 3.5)
}

fn raise_finger(edit sketch: Sketch, stance: Stance, mouth: F64) {
  sketch.tube([(68, 128), (82, 96), (48, 92), (4, mouth - 30.0)], build(stance.block).color, 7)
  sketch.tube([(0, mouth - 22.0), (0, mouth + 12.0)], white, 6)
  sketch.oval(3, mouth - 26.0, 12, 12, white, width: 3.5)
}

pub fn petticoat(edit sketch: Sketch, half_width: F64, hitch: F64) {
  if hitch == 0.0 { return }
  count = (half_width / 10.0).to_int_clamped(1, 10)
  for i in 0..count {
    x = half_width * ((2.0 * F64(i) + 1.0) / F64(count) - 1.0)
    sketch.oval(x, hem_height * hitch, 11, 12.0 * hitch, white)
  }
}
