import ../rules/walk { block_radius }
import ./camera { Camera }

fn reach(stance: Stance, inside: Place) -> F64 {
  offset = stance.place(inside) - stance.middle
  offset.x.hypot(offset.z)
}

pub fn fits_its_circle(stance: Stance) -> Bool {
  [(-1.0, -1.0), (-1.0, 1.0), (1.0, -1.0), (1.0, 1.0)].all(((x, z)) => {
    foot = reach(stance, Place { x, z })
    top = reach(stance, Place { x: x * eaves, y: stance.height(), z: z * eaves })
    max(foot, top) <= F64(block_radius)
  })
}

test "a block keeps inside the circle that the proof keeps clear" (block: Block, lot: Lot) {
  expect fits_its_circle(standing(block, lot))
}

test "two walls that are drawn meet at their corner" (block: Block, height: u8) {
  lens = Lens(Camera { turn: 1 }, Point { x: 900, y: 700 })
  y = F64(height) * 0.8
  one = standing(block, 0).wall(lens, :street).at(half_width, y)
  other = standing(block, 0).wall(lens, :right).at(-half_depth, y)
  expect one.x.is_near(other.x, 0.01) and one.y.is_near(other.y, 0.01)
}
