import ../marker/surface { Point }
import ../rules/yard { Swap, shuffled }
import ./camera { Camera }

fn seen_from(turn: F64, yard: Yard, ms: Size) -> Morning {
  Morning { yard, lens: Lens(Camera { turn }, Point { x: 900, y: 700 }), ms }
}

test "a resident is at the same window wherever the block stands" (
  swaps: List<Swap>,
  resident: Resident,
) {
  yard = shuffled(swaps)
  usual = seen_from(lot_angle(Yard().lot_of(resident.home)), Yard(), 5000).sill(resident)
  moved = seen_from(lot_angle(yard.lot_of(resident.home)), yard, 5000).sill(resident)
  expect moved.origin.x.is_near(usual.origin.x, 0.5) and moved.origin.y.is_near(usual.origin.y, 0.5)
  expect moved.across == usual.across
}

test "only the one who's really there reacts, and only once the favor lands" {
  yard = shuffled([Swap { first: :mustard, second: :rose }])
  expect seen_from(0, yard, 5999).cue(:trombonist).got is none
  expect seen_from(0, yard, 6000).cue(:trombonist).got == :coffee
  expect seen_from(0, yard, 6000).cue(:grump).got is none
}
