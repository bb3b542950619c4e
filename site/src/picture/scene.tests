import ../rules/night { Night }
import ../rules/walk { block_radius }
import ../rules/yard { Swap, shuffled }
import ./camera { Camera }
import ./stance { fits_its_circle }

fn scene_of(yard: Yard, turn: F64 = 0.0) -> Scene {
  Scene { yard, lens: Lens(Camera { turn, tilt: 0.3 }, Point { x: 900, y: 700 }) }
}

// The scene when a swap has gone some of the way, from 0 to 255.
fn during(yard: Yard, swap: Swap, progress: u8) -> Scene {
  var night = Night()
  night.pick(swap.first)
  night.pick(swap.second)
  walk = night.walk(yard) else panic("two picks make a walk")
  Scene { ..scene_of(yard), walk: Walk { ..walk, ms: walk.whole_ms * progress / 255 } }
}

test "blocks are drawn inside circles that don't overlap" (
  swaps: List<Swap>,
  swap: Swap,
  progress: u8,
) {
  scene = during(shuffled(swaps), swap, progress)
  for one in Block.all {
    expect fits_its_circle(scene.stance(one))
    for other in Block.all {
      gap = scene.stance(one).middle - scene.stance(other).middle
      expect one == other or gap.x.hypot(gap.z) >= F64(2 * block_radius)
    }
  }
}

test "a walk starts and ends just as the blocks stand" (swap: Swap, block: Block) {
  corner = Place { x: 1, y: 200, z: 1 }
  for (progress, yard) in [(u8(0), Yard()), (u8(255), Yard().after(swap))] {
    gap = during(Yard(), swap, progress).stance(block).place(corner)
      - scene_of(yard).stance(block).place(corner)
    expect gap.x.abs() + gap.y.abs() + gap.z.abs() < 0.001
  }
}

test "where one block hides another, the pointer finds the nearer" {
  (front, back) = (scene_of(Yard()), scene_of(Yard(), turn: 3.14))
  overlap = front.lens.project(Place { y: 250, z: 340 })
  expect front.block_at(overlap) == :tomato and back.block_at(overlap) == :bluebell
  expect front.block_at(Point { x: 5, y: 5 }) is none
}

test "every mark of a morning is somewhere" (swaps: List<Swap>, ms: u16, degrees: u16) {
  scene = Scene {
    ..scene_of(shuffled(swaps), turn: F64(degrees).to_radians()),
    morning_ms: Int(ms),
  }

  expect scene.marks()
    .all(mark => mark.points.all(point => point.x.is_finite() and point.y.is_finite()))
}

test "the nearest alley's favor is drawn over its blocks, and they're drawn over the far ones" {
  scene = Scene { ..scene_of(Yard(), turn: 0.4), morning_ms: 6000 }
  order = scene.layers().filter_map(layer => match layer.subject {
    :block(block) => some(block.name)
    :favor(_, :coffee) => some("coffee")
    else => none
  })

  expect order == ["bluebell", "mint", "rose", "plum", "mustard", "tomato", "coffee"]
}
