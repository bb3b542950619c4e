import ../marker/sketch { ring }
import ../rules/motion { whereabouts }
import ../rules/night { Night }
import ../rules/play { Input, played }
import ../rules/walk { block_radius, ticks_per_leg }
import ../rules/yard { Swap, shuffled }
import ./camera { Camera }
import ./helpers { marks_of }
import ./stance { fits_its_circle }

fn scene_of(yard: Yard, turn: F64 = 0.0) -> Scene {
  Scene { yard, lens: Lens(Camera { turn, tilt: 0.3 }, Point { x: 900, y: 700 }) }
}

// The scene when a swap has gone some of the way, from 0 to 255.
fn during(yard: Yard, swap: Swap, progress: u8) -> Scene {
  var night = Night()
  night.pick(yard, swap.first)
  night.pick(yard, swap.second)
  walk = night.walk(yard) else panic("two picks make a walk")
  Scene { ..scene_of(yard), walk: Walk { ..walk, ms: walk.whole_ms * progress / 255 } }
}

test "blocks are drawn inside circles that don't overlap" (
  swaps: List<Swap>,
  swap: Swap,
  progress: u8,
) {
  scene = during(shuffled(swaps), swap, progress)
  for one in Block.all {
    expect fits_its_circle(scene.stance(one))
    for other in Block.all {
      gap = scene.stance(one).middle - scene.stance(other).middle
      expect one == other or gap.x.hypot(gap.z) >= F64(2 * block_radius)
    }
  }
}

test "a walk starts and ends just as the blocks stand" (swap: Swap, block: Block) {
  corner = Place { x: 1, y: 200, z: 1 }
  for (progress, yard) in [(u8(0), Yard()), (u8(255), Yard().after(swap))] {
    gap = during(Yard(), swap, progress).stance(block).place(corner)
      - scene_of(yard).stance(block).place(corner)
    expect gap.x.abs() + gap.y.abs() + gap.z.abs() < 0.001
  }
}

// A wall that's inside a circle from every angle is inside it.
test "walls and roofs are drawn round the place that the proofs are about" (
  inputs: List<Input>,
  swap: Swap,
  progress: u8,
  degrees: u16,
) {
  var play = played(inputs + [:night, :drop_pick, :pick(swap.first), :pick(swap.second)])
  _ = play.advance(Int(progress) * 26)
  scene = Scene { ..scene_of(play.yard, turn: F64(degrees).to_radians()), walk: play.walk() }
  for layer in scene.layers() {
    :block(block) = layer.subject else continue
    position = whereabouts(play, block)
    middle = Place { x: F64(position.x), z: F64(position.z) } / F64(ticks_per_leg)
    expect Place { ..layer.place, y: 0 } == middle

    // Only walls and roofs have a wash, which has no outline. The marker strays by up to 3.
    var sketch = Sketch(1.0)
    scene.draw_layer(edit sketch, layer)
    offsets = sketch.marks
      .filter(mark => mark.width == 0.0)
      .flat_map(mark => mark.points)
      .map(point => (point.x - scene.lens.project(middle).x) / scene.lens.scale)
    expect offsets.all(x => x.abs() <= F64(block_radius + 3))
    expect offsets.any(x => x < -30.0) and offsets.any(x => x > 30.0)
  }
}

// The proofs follow a block's middle, and leave out how it turns, leans and lifts.
test "no corner of a walker jumps" {
  (first, second) = (each(Block.all), each(Block.all))
  if first == second { return }
  var scene = during(Yard(), Swap { first, second }, 0)
  scene.lens.camera.turn = each(0.0, 0.4, 0.8)
  walk = scene.walk else panic("two picks make a walk")
  for ms in 0..=walk.whole_ms by 5 {
    before = scene.stance(first)
    scene.walk = Walk { ..walk, ms }
    for corner in [Place { x: 1, z: 1 }, Place { x: -1, y: before.height(), z: -1 }] {
      step = scene.stance(first).place(corner) - before.place(corner)
      expect step.x.hypot(step.z) < 18.0 and step.y.abs() < 2.0
    }
  }
}

test "a walker rises on its toes in the middle of a step" {
  walker = during(Yard(), Swap { first: :tomato, second: :bluebell }, 62).stance(:tomato)
  between_steps = during(Yard(), Swap { first: :tomato, second: :bluebell }, 72).stance(:tomato)
  expect walker.stride.abs() > 0.9 and between_steps.stride.abs() < 0.1
  expect walker.middle.y > between_steps.middle.y + 8.0
}

test "being picked again and facing the viewer take nothing from a walker's gait" (
  swap: Swap,
  progress: u8,
  rousing: u8,
) {
  scene = Scene { ..during(Yard(), swap, progress), rousing: [F64(rousing) / 255.0; lot_count] }
  gait = tiptoe.walking(swap.first, Yard(), scene.walk else panic("two picks make a walk"))
  drawn = scene.stance(swap.first)
  expect drawn.middle.y >= gait.middle.y and drawn.hitch >= gait.hitch
  if gait.hitch == 1.0 { expect Stance { ..drawn, heading: gait.heading } == gait }
}

test "where one block hides another, the pointer finds the nearer" {
  (front, back) = (scene_of(Yard()), scene_of(Yard(), turn: 3.14))
  overlap = front.lens.project(Place { y: 250, z: 340 })
  expect front.block_at(overlap) == :tomato and back.block_at(overlap) == :bluebell
  expect front.block_at(Point { x: 5, y: 5 }) is none
}

test "a tap on the weathercock picks its own block, and not the one behind it" {
  lens = Lens(Camera { turn: 5.4, tilt: 0.64 }, Point { x: 900, y: 700 })
  body = standing(:mint, 4).sill(lens, :weathercock).at(0, 38)
  expect Scene { yard: Yard(), lens }.block_at(body) == :mint
}

fn is_within_bounds(point: Point, points: [Point], margin: F64) -> Bool {
  points.any(it => it.x <= point.x + margin)
    and points.any(it => it.x >= point.x - margin)
    and points.any(it => it.y <= point.y + margin)
    and points.any(it => it.y >= point.y - margin)
}

test "a tap on any line of a block picks it, unless a nearer block is drawn there" (
  swaps: List<Swap>,
  swap: Swap,
  progress: u8,
  degrees: u16,
  block: Block,
) {
  var scene = Scene { ..during(shuffled(swaps), swap, progress), darkness: 1 }
  scene.lens.camera.turn = F64(degrees).to_radians()
  lines = marks_of(scene, :block(block)).filter(mark => mark.width > 0.0)
  points = lines.flat_map(mark => mark.points)

  // Its outermost points are the likeliest to be missed.
  for (x, y) in ring(0, 0, 1, 1, 8) {
    point = points.max_by(it => it.x * x + it.y * y) else panic("nothing was drawn")
    picked = scene.block_at(point)
    expect picked is some(other)
      and scene.lens.nearness(scene.stance(other).middle)
        >= scene.lens.nearness(scene.stance(block).middle)
      and marks_of(scene, :block(other))
        .any(mark => is_within_bounds(point, mark.points, mark.width))
    expect scene.block_at(point + Point { x, y } * 12.0) != block
  }
}

test "every mark of a morning is somewhere" (swaps: List<Swap>, ms: u16, degrees: u16) {
  scene = Scene {
    ..scene_of(shuffled(swaps), turn: F64(degrees).to_radians()),
    morning_ms: Int(ms),
  }

  expect scene.marks()
    .all(mark => mark.points.all(point => point.x.is_finite() and point.y.is_finite()))
}

test "the nearest alley's favor is drawn over its blocks, and they're drawn over the far ones" {
  scene = Scene { ..scene_of(Yard(), turn: 0.4), morning_ms: 6000 }
  order = scene.layers().filter_map(layer => match layer.subject {
    :block(block) => some(block.name)
    :favor(_, :coffee) => some("coffee")
    else => none
  })

  expect order == ["bluebell", "mint", "rose", "plum", "mustard", "tomato", "coffee"]
}
