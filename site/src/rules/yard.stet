// Which block stands where. The six lots make a ring, and a block always faces its middle.
import json { Json }

pub const lot_count = 6

// Lots are numbered from left to right, as they're seen from the street outside the ring.
pub type Lot = Int where 0 <= it < lot_count

// Floors are counted upward from the one above the ground floor.
pub type Floor = Int where 1 <= it <= 3

pub table Block | title: Str       | floors: Floor {
  tomato        | "Tomato Towers"  | 3
  mustard       | "Mustard House"  | 2
  rose          | "Rose Villa"     | 3
  bluebell      | "Bluebell Court" | 3
  mint          | "Mint Cottage"   | 2
  plum          | "Plum Mansions"  | 3
}

pub Block is Json

// One of a block's two alley walls, as it's seen from the street.
pub table Side | step: Int {
  left         | -1
  right        | 1
}

pub fn lot_beside(lot: Lot, side: Side) -> Lot {
  claim if side == :right {
    result == (if lot == 5 { 0 } else { lot + 1 })
  }

  claim if side == :left {
    result == (if lot == 0 { 5 } else { lot - 1 })
  }

  (lot + side.step).floor_mod(lot_count)
}

pub data Swap { first: Block, second: Block } where first != second

pub fn Swap.moves(self, block: Block) -> Bool { block == @first or block == @second }

pub type Yard { pub readonly blocks: [Block; lot_count] }
  // No block is ever lost, and none stands on two lots.
  claim every block: Block { @blocks.has(block) }
  claim every a in 0..lot_count {
    every b in 0..a { @blocks[a] != @blocks[b] }
  }

// The courtyard as it stands on an ordinary morning.
pub fn Yard.new() -> Yard {
  Yard { blocks: [:tomato, :mustard, :rose, :bluebell, :mint, :plum] }
}

pub fn Yard.lot_of(self, block: Block) -> Lot {
  claim @blocks[result] == block

  @blocks.find(block) else panic("every block stands on a lot")
}

pub fn Yard.neighbor(self, block: Block, side: Side) -> Block {
  claim @lot_of(result) == lot_beside(@lot_of(block), side)
  claim result != block

  @blocks[lot_beside(@lot_of(block), side)]
}

pub fn Yard.after(self, swap: Swap) -> Yard {
  claim result.lot_of(swap.first) == @lot_of(swap.second)
  claim result.lot_of(swap.second) == @lot_of(swap.first)
  claim every block: Block { swap.moves(block) or result.lot_of(block) == @lot_of(block) }

  var blocks = @blocks
  blocks.swap(@lot_of(swap.first), @lot_of(swap.second))
  Yard { blocks }
}

pub proof fn swapping_twice_changes_nothing(yard: Yard, swap: Swap) {
  claim yard.after(swap).after(swap) == yard
}

// The next swap on a shortest way to another courtyard, or none if every block is there.
pub fn Yard.swap_toward(self, goal: Yard) -> Swap? {
  claim (result is none) == (self == goal)
  claim if result is some(swap) { @after(swap).stray_count(goal) < @stray_count(goal) }

  for lot in 0..lot_count {
    if @blocks[lot] != goal.blocks[lot] {
      swap = Swap { first: @blocks[lot], second: goal.blocks[lot] }
      prove @lot_of(swap.first) == lot and goal.lot_of(swap.second) == lot
      prove @is_stray(swap.first, goal) and @is_stray(swap.second, goal)
      prove Block.all[Int(swap.second)] == swap.second
        and not @after(swap).is_stray(swap.second, goal)
      proof strays_dwindle(self, @after(swap), goal, Block.all)
      return swap
    }
  }

  none
}

// Whether a block is away from the lot that it has in another courtyard.
fn Yard.is_stray(self, block: Block, goal: Yard) -> Bool { @lot_of(block) != goal.lot_of(block) }

pub fn Yard.stray_count(self, goal: Yard) -> Int {
  claim result >= 0 and (result == 0) == (self == goal)

  Block.all.count(block => @is_stray(block, goal))
}

// If no block newly strays, each one that stops straying lowers the count.
proof fn strays_dwindle(before: Yard, after: Yard, goal: Yard, blocks: [Block]) {
  require every block: Block {
    before.is_stray(block, goal) or not after.is_stray(block, goal)
  }

  claim blocks.count(it => before.is_stray(it, goal)) - blocks.count(it => after.is_stray(it, goal))
    == blocks.count(it => before.is_stray(it, goal) and not after.is_stray(it, goal))

  if blocks.size > 0 {
    strays_dwindle(before, after, goal, blocks[..blocks.size - 1])
  }
}
