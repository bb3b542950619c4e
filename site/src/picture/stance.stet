// The shape of each block, and where its walls are as it stands or walks.
import math { pi }
import ../marker/colors { Color }
import ../marker/surface { Point, Surface }
import ../marker/wobble { Xy }
import ../rules/cast { Resident }
import ../rules/walk { lot_spot }
import ../rules/yard { Block, Floor, Lot, Side }
import ./camera { Lens, Place }
import ./ground { lot_angle }

pub const ground_floor_height = 66.0
pub const floor_height = 82.0
pub const hem_height = 36.0
const half_width = 70.0
const half_depth = 42.0

const figure_size = 0.97

// A block's top is this much wider than its foot, and its eaves are wider again.
const flare = 0.06
const eaves = 1.06

// A roof narrows to a top that has these shares of its width and depth.
pub data Roof { color: Color, height: F64, top_width: F64, top_depth: F64 }

pub data Build { color: Color, door: Color, lean: Place, roof: Roof }

pub fn build(block: Block) -> Build {
  match block {
    :tomato => Build {
      color: colors.red,
      door: colors.yellow,
      lean: Place { x: -14, z: 4 },
      roof: Roof { color: colors.navy, height: 58, top_width: 0.7, top_depth: 0 },
    }
    :mustard => Build {
      color: colors.yellow,
      door: colors.blue,
      lean: Place { x: 11, z: -8 },
      roof: Roof { color: colors.brown, height: 16, top_width: 0.88, top_depth: 0.8 },
    }
    :rose => Build {
      color: colors.pink,
      door: colors.mint,
      lean: Place { x: 13, z: 6 },
      roof: Roof { color: colors.mint, height: 72, top_width: 0, top_depth: 0 },
    }
    :bluebell => Build {
      color: colors.blue,
      door: colors.red,
      lean: Place { x: -13, z: -6 },
      roof: Roof { color: colors.slate, height: 44, top_width: 0.7, top_depth: 0.55 },
    }
    :mint => Build {
      color: colors.mint,
      door: colors.pink,
      lean: Place { x: -12, z: 7 },
      roof: Roof { color: colors.red, height: 16, top_width: 0.88, top_depth: 0.8 },
    }
    :plum => Build {
      color: colors.plum,
      door: colors.orange,
      lean: Place { x: 14, z: -3 },
      roof: Roof { color: colors.orange, height: 62, top_width: 0, top_depth: 0.9 },
    }
  }
}

// The walls, by the angle that each faces from the street.
pub table Wall | angle: F64 | half_width: F64 {
  street       | 0.0        | half_width
  right        | pi / 2.0   | half_depth
  courtyard    | pi         | half_width
  left         | -pi / 2.0  | half_depth
}

pub fn alley_wall(side: Side) -> Wall {
  if side == :left { :left } else { :right }
}

pub fn sill_height(floor: Floor) -> F64 {
  ground_floor_height + F64(floor - 1) * floor_height + 12.0
}

pub data Stance {
  block: Block,
  middle: Place,
  heading: F64,
  lean: Place,
  // How far its ground floor is hitched up, from 0 to 1.
  hitch: F64 = 0.0,
  // This swings from -1 to 1 as it lifts one foot and then the other.
  stride: F64 = 0.0,
}

pub fn standing(block: Block, lot: Lot) -> Stance {
  spot = lot_spot(lot)
  Stance {
    block,
    middle: Place { x: F64(spot.x), z: F64(spot.z) },
    heading: lot_angle(lot),
    lean: build(block).lean,
  }
}

pub fn Stance.height(self) -> F64 { ground_floor_height + F64(@block.floors) * floor_height }

// A place in the block. Its walls are at an x or a z of 1 and -1, and y is the height.
pub fn Stance.place(self, inside: Place) -> Place {
  rise = min(inside.y / @height(), 1.0)
  widening = 1.0 + flare * rise
  upright = Place {
    x: inside.x * half_width * widening,
    y: inside.y,
    z: inside.z * half_depth * widening,
  }

  @middle + (upright + @lean * (2.2 * rise * rise - 1.2)).turned(@heading)
}

// A wall has its origin in the middle of its foot.
pub fn Stance.wall(self, lens: Lens, wall: Wall) -> Surface {
  foot = @wall_point(lens, wall, 0, 0)
  halfway = @wall_point(lens, wall, 0, @height() / 2.0) - foot
  top = @wall_point(lens, wall, 0, @height()) - foot
  Surface {
    origin: foot,
    across: (@wall_point(lens, wall, 1, 0) - foot) / wall.half_width,
    up: (halfway * 4.0 - top) / @height(),
    bend: (top * 2.0 - halfway * 4.0) / (@height() * @height()),
    flare: flare / @height(),
  }
}

fn Stance.wall_point(self, lens: Lens, wall: Wall, x: F64, y: F64) -> Point {
  lens.project(@place(Place { x, y, z: 1 }.turned(wall.angle)))
}

// The slope of roof above a wall. It's as wide as that wall at its foot, and as high as the roof.
pub fn Stance.slope(self, lens: Lens, wall: Wall) -> Surface {
  roof = build(@block).roof
  out = Place { z: eaves }.turned(wall.angle)
  foot = lens.project(@place(Place { ..out, y: @height() }))
  corner = lens.project(@place(Place { x: eaves, y: @height(), z: eaves }.turned(wall.angle)))
  top = lens.project(@place(Place {
    x: out.x * roof.top_width,
    y: @height() + roof.height,
    z: out.z * roof.top_depth,
  }))

  narrowing = if wall is :left | :right { roof.top_depth } else { roof.top_width }
  Surface {
    origin: foot,
    across: (corner - foot) / wall.half_width,
    up: (top - foot) / roof.height,
    flare: (narrowing - 1.0) / roof.height,
  }
}

pub fn Stance.rooftop(self) -> Place { @place(Place { y: @height() + build(@block).roof.height }) }

// Half the width and half the depth of the flat part of the roof.
pub fn Stance.rooftop_size(self) -> (F64, F64) {
  roof = build(@block).roof
  widening = eaves * (1.0 + flare)
  (half_width * widening * roof.top_width, half_depth * widening * roof.top_depth)
}

fn Stance.sill_place(self, resident: Resident) -> Place {
  out = F64(resident.side.step)
  @place(Place {
    x: if resident.is_on_roof() { 0.62 * out } else { out },
    y: sill_height(resident.floor),
  })
}

// The place that a spot on a resident's drawing stands for, out along their alley.
pub fn Stance.spot(self, resident: Resident, spot: Xy) -> Place {
  out = F64(resident.side.step)
  @sill_place(resident)
    + Place { x: spot.0 * out, y: spot.1 }.turned(@heading + out * pi / 6.0) * figure_size
}

// Where a resident is drawn. Figures are flat, like paper puppets. They always face the viewer, and
// flip to point across their alley.
pub fn Stance.sill(self, lens: Lens, resident: Resident) -> Surface {
  out = F64(resident.side.step)
  origin = lens.project(@sill_place(resident))

  // The alley's angle is rounded to an hour of the clock, so that both its sides flip together.
  alley_hour = (@heading * 6.0 / pi + out).round().floor_mod(12.0)
  is_alley_near = (alley_hour * pi / 6.0 - lens.camera.turn).cos() >= 0.0
  surface.upright(origin, lens.scale * figure_size)
    .scaled(if is_alley_near { out } else { -out }, 1)
}
