// Draws a block's walls, windows and roof.
import ../marker/colors { Color, crimson, green, ink, lamplight, navy, paper, sky, white, yellow }
import ../marker/sketch { Sketch }
import ../marker/surface { Point, Surface, upright }
import ../rules/cast { Resident }
import ../rules/yard { Block, Floor }
import ./camera { Lens }
import ./face { Face }
import ./stance { Stance, Wall, alley_wall, build, ground_floor_height, hem_height, sill_height }

pub fn draw(edit sketch: Sketch, lens: Lens, stance: Stance, expression: Face) {
  for wall in Wall.all {
    sketch.begin(stance.wall(lens, wall), seed(stance.block, wall))
    if sketch.surface.is_facing() {
      upper_floors(edit sketch, stance, wall)
      ground_floor(edit sketch, stance, wall)
    }
  }

  // A block has a face on both of its wide walls, so that it can't turn its back.
  for wall in [Wall.street, Wall.courtyard] {
    sketch.begin(stance.wall(lens, wall), seed(stance.block, wall))
    if sketch.surface.is_facing() { face.draw(edit sketch, stance, expression) }
  }

  roof(edit sketch, lens, stance)
}

fn seed(block: Block, wall: Wall) -> Int { 100 + Int(block) * 4 + Int(wall) }

fn ground_floor(edit sketch: Sketch, stance: Stance, wall: Wall) {
  look = build(stance.block)
  (x, top) = (wall.half_width, ground_floor_height)
  hem = hem_height * stance.hitch
  face.petticoat(edit sketch, x, stance.hitch)

  // Hitching bunches up the whole ground floor, door and all.
  (foot, waist) = (sketch.surface.at(0, hem), sketch.surface.at(0, top))
  sketch.surface = Surface {
    ..sketch.surface,
    origin: foot,
    up: (waist - foot) / top,
    bend: Point {},
  }

  sketch.color_in([(-x, 0), (x, 0), (x, top), (-x, top)], look.color.mixed(ink, 0.28))
  if wall is :left | :right {
    bricks(edit sketch, -4, 24)
    return
  }

  sketch.shape(
    [(-17, 1), (17, 1), (17, 40), (10, 52), (0, 55), (-10, 52), (-17, 40)],
    look.door,
    width: 4,
  )
  sketch.dot(9, 24, 2.6)
  sketch.line([(-8, 38), (6, 38)])
  for side in [-44.0, 44.0] { sketch.oval(side, 38, 10, 11, glass(sketch), width: 3.5) }
}

fn upper_floors(edit sketch: Sketch, stance: Stance, wall: Wall) {
  (x, bottom, top) = (wall.half_width, ground_floor_height, stance.height())
  is_alley = wall is :left | :right
  color = build(stance.block).color.mixed(ink, if is_alley { 0.1 } else { 0.0 })
  sketch.color_in([(-x, bottom), (x, bottom), (x, top), (-x, top)], color)
  for floor in 1..=stance.block.floors {
    if is_alley {
      alley_window(edit sketch, stance.block, wall, floor)
    } else {
      for i, middle in [-32.0, 32.0] {
        window(
          edit sketch,
          middle,
          sill_height(floor),
          seed(stance.block, wall) / 2 + floor * 3 + i,
        )
      }
    }
  }
}

fn bricks(edit sketch: Sketch, x: F64, y: F64) {
  sketch.line(
    [(x - 16.0, y), (x + 20.0, y), (x + 8.0, y), (x + 8.0, y + 11.0), (x - 9.0, y + 11.0)],
    width: 2.4,
  )
}

fn glass(sketch: Sketch) -> Color { sky.mixed(white, 0.45).mixed(navy, sketch.darkness) }

// The style picks between a blind, a window box and bare panes.
fn window(edit sketch: Sketch, x: F64, sill: F64, style: Int) {
  (left, right, top) = (x - 17.0, x + 17.0, sill + 47.0)
  sketch.shape(
    [
      (left + 1.0, sill),
      (right - 1.0, sill),
      (right + 1.0, top + F64(style % 3) * 2.0),
      (left - 1.0, top + 2.0),
    ],
    glass(sketch),
    width: 3.8,
  )
  if style % 5 == 0 {
    sketch.box(left, sill + 24.0, right, top + 1.0, paper)
    sketch.line([(x, sill + 24.0), (x, sill + 14.0)], width: 2.2)
    return
  }

  sketch.line(
    [(x, sill), (x, top), (x, sill + 27.0), (left, sill + 26.0), (right, sill + 28.0)],
    width: 2.4,
  )
  if style % 5 == 2 {
    for i, petals in [crimson, yellow, crimson] {
      sketch.dot(left + 6.0 + F64(i) * 11.0, sill + 10.0, 5.5, color: petals)
    }

    sketch.box(left - 3.0, sill - 6.0, right + 3.0, sill + 5.0, green)
  }
}

// A window that someone uses stands open, and any other is shuttered.
fn alley_window(edit sketch: Sketch, block: Block, wall: Wall, floor: Floor) {
  sill = sill_height(floor)
  is_used =
    Resident.all.any(it => it.home == block and it.floor == floor and alley_wall(it.side) == wall)
  if is_used {
    sketch.box(-24, sill, 24, sill + 54.0, lamplight.mixed(navy, sketch.darkness), width: 3.8)
  } else {
    sketch.box(-18, sill + 4.0, 18, sill + 48.0, build(block).door, width: 3.5)
    sketch.line([(0, sill + 4.0), (0, sill + 48.0)], width: 2.4)
  }
}

fn roof(edit sketch: Sketch, lens: Lens, stance: Stance) {
  style = build(stance.block).roof
  for wall in Wall.all {
    sketch.begin(stance.slope(lens, wall), seed(stance.block, wall))
    (x, y) = (wall.half_width, style.height)
    if sketch.surface.is_facing() {
      sketch.color_in([(-x, 0), (x, 0), (x, y), (-x, y)], style.color)
    }
  }

  (wide, deep) = stance.rooftop_size()
  sketch.begin(lens.ground(stance.rooftop(), stance.heading), seed(stance.block, :street))
  if wide > 0.0 and deep > 0.0 {
    sketch.color_in(
      [(-wide, -deep), (wide, -deep), (wide, deep), (-wide, deep)],
      style.color.mixed(paper, 0.35),
      width: 4,
    )
  }

  sketch.surface = upright(lens.project(stance.rooftop()), lens.scale)
  ornament(edit sketch, stance.block)
}

fn ornament(edit sketch: Sketch, block: Block) {
  match block {
    :bluebell => {
      sketch.line([(0, 0), (3, 44)], width: 3.5)
      for y in [24.0, 36.0] { sketch.line([(-13, y - 2.0), (18, y + 3.0)]) }
    }
    :rose => {
      sketch.line([(0, 0), (0, 30)], width: 3.5)
      sketch.shape([(0, 30), (26, 23), (0, 14)], crimson)
    }
    :tomato =>
      sketch.color_in([(-10, -6), (10, -6), (13, 24), (-9, 26)], colors.tan, nib: 4, width: 4)
    :mustard | :mint | :plum => {}
  }
}
