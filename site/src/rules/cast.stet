// Who lives where, what they send, and whom it reaches.
import json { Json }
import ./yard { Block, Floor, Side, Yard, lot_beside }

// Everyone and everything that a favor can reach. The two short blocks have no third floor, so what
// they offer at that height is on the roof.
pub table Resident | title: Str            | home: Block | floor: Floor | side: Side {
  pourer           | "Mrs. Bellini"        | :tomato     | 2            | :right
  bust             | "a marble bust"       | :tomato     | 2            | :left
  cactus           | "a cactus"            | :tomato     | 1            | :right
  banker           | "Mr. Dunn"            | :tomato     | 3            | :left
  grump            | "Mr. Grunt's cup"     | :mustard    | 2            | :left
  sweetheart       | "Rollo"               | :mustard    | 1            | :right
  chimney          | "a chimney"           | :mustard    | 3            | :left
  kisser           | "Dolores"             | :rose       | 1            | :left
  child            | "Pip"                 | :rose       | 3            | :right
  trombonist       | "Otis's trombone"     | :rose       | 2            | :left
  gramophone       | "a gramophone"        | :rose       | 1            | :right
  magician         | "the Great Zucchini"  | :rose       | 3            | :left
  barber           | "Figaro"              | :bluebell   | 2            | :right
  nurse            | "Nurse Ada"           | :bluebell   | 2            | :left
  widower          | "Mr. Finch"           | :bluebell   | 1            | :right
  granny           | "Granny Oona"         | :bluebell   | 3            | :left
  captain          | "Captain Stubbs"      | :mint       | 2            | :left
  bulldog          | "Winston the bulldog" | :mint       | 1            | :right
  weathercock      | "a weathercock"       | :mint       | 3            | :left
  chef             | "Chef Bruno"          | :plum       | 1            | :left
  hatter           | "Miss Tuck"           | :plum       | 3            | :right
  goldfish         | "Gerald the goldfish" | :plum       | 2            | :left
  diver            | "a deep-sea diver"    | :plum       | 1            | :right
  parrot           | "a parrot"            | :plum       | 3            | :left
}

// Nobody shares a window.
claim every a: Resident {
  every b: Resident {
    a == b or (a.home, a.floor, a.side) != (b.home, b.floor, b.side)
  }
}

pub fn Resident.is_on_roof(self) -> Bool { @floor > @home.floors }

// The favors, in the order in which they're done each morning.
pub table Favor | title: Str | sender: Resident {
  coffee        | "Coffee"   | :pourer
  kiss          | "Kiss"     | :kisser
  cat           | "Cat"      | :child
  shave         | "Shave"    | :barber
  pancake       | "Pancake"  | :chef
  hat           | "Hat"      | :hatter
}

pub Favor is Json

// A favor, and the block at which it arrives.
pub data Delivery { favor: Favor, block: Block } where block != favor.sender.home
pub Delivery is Json

// Whoever is at the window that faces the sender's.
pub fn Delivery.receiver(self) -> Resident {
  claim never panics
  claim result.home == @block
  claim result.floor == @favor.sender.floor and result.side != @favor.sender.side

  sender = @favor.sender
  found = Resident.all.first_where(other => {
    other.home == @block and other.floor == sender.floor and other.side != sender.side
  })

  found else panic("every block has someone facing each sender")
}

// So the search above always finds someone, and no favor falls into thin air.
claim every favor: Favor {
  every block: Block {
    any other: Resident {
      other.home == block and other.floor == favor.sender.floor and other.side != favor.sender.side
    }
  }
}

pub fn Favor.delivery(self, yard: Yard) -> Delivery {
  claim never panics
  claim result.favor == self

  Delivery { favor: self, block: yard.neighbor(@sender.home, @sender.side) }
}

// The five places where a favor can end up.
pub fn Favor.possible_deliveries(self) -> List<Delivery> {
  var deliveries = List<Delivery>()
  for block in Block.all {
    if block != @sender.home { deliveries.push(Delivery { favor: self, block }) }
  }

  deliveries
}

// A favor crosses one alley, in the sender's direction and at the sender's height.
pub proof fn favors_reach_what_is_really_there(yard: Yard, favor: Favor, someone: Resident) {
  spec sender = favor.sender
  spec is_next_door = yard.lot_of(someone.home) == lot_beside(yard.lot_of(sender.home), sender.side)
  spec is_facing = someone.floor == sender.floor and someone.side != sender.side
  claim (favor.delivery(yard).receiver() == someone) == (is_next_door and is_facing)
}

// The pictures rely on this, since they show each resident with at most one thing.
pub proof fn nobody_gets_two_favors(yard: Yard, one: Favor, other: Favor) {
  claim one == other or one.delivery(yard).receiver() != other.delivery(yard).receiver()
}
