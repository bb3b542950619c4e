// The five mishaps that set off something more, and whom that reaches.
import json { Json }
import ./cast { Delivery, Favor, Resident }
import ./yard { Block, Yard, lot_beside }

// They're in their favors' order. Each is set off when its favor reaches its source.
pub table KnockOn | title: Str  | favor: Favor | source: Resident | subject: Str    | origin: Str {
  gerald          | "Gerald"    | :coffee      | :goldfish        | "Gerald"        | "his bowl"
  cat             | "Flung cat" | :cat         | :weathercock     | "The flung cat" | "the weathercock"
  bubble          | "Bubble"    | :shave       | :trombonist      | "The bubble"    | "the trombone"
  waltz           | "Waltz"     | :pancake     | :gramophone      | "The waltz"     | "the gramophone"
  hat             | "Sooty hat" | :hat         | :chimney         | "The sooty hat" | "the chimney"
}

pub KnockOn is Json

pub fn KnockOn.mishap(self) -> Delivery {
  claim result.favor == @favor and result.receiver() == @source

  Delivery { favor: @favor, block: @source.home }
}

// A knock-on, and the block at which it arrives.
pub data Flight { knock_on: KnockOn, block: Block }
  where block != knock_on.source.home and block != knock_on.favor.sender.home

pub Flight is Json

// It keeps its favor's floor and direction, so it meets whoever that favor would have met there.
pub fn Flight.receiver(self) -> Resident {
  Delivery { favor: @knock_on.favor, block: @block }.receiver()
}

pub fn KnockOn.is_set_off(self, yard: Yard) -> Bool { @favor.delivery(yard) == @mishap() }

pub fn KnockOn.flight(self, yard: Yard) -> Flight? {
  claim never panics
  claim (result is not none) == (@favor.delivery(yard).receiver() == @source)
  claim if result is some(flight) { flight.knock_on == self }

  if not @is_set_off(yard) { return none }
  Flight { knock_on: self, block: yard.neighbor(@source.home, @favor.sender.side) }
}

// The four places where a knock-on can end up.
pub fn KnockOn.possible_flights(self) -> List<Flight> {
  var flights = List<Flight>()
  for block in Block.all {
    if block != @source.home and block != @favor.sender.home {
      flights.push(Flight { knock_on: self, block })
    }
  }

  flights
}

pub fn all_flights() -> List<Flight> { KnockOn.all.flat_map(it => it.possible_flights()) }

pub fn knock_on_count(yard: Yard) -> Size { KnockOn.all.count(it => it.is_set_off(yard)) }

// A knock-on ends two lots from its favor's sender, in that sender's direction and at their height.
pub proof fn knock_ons_reach_what_is_really_there(yard: Yard, flight: Flight, someone: Resident) {
  require flight.knock_on.flight(yard) == flight

  spec sender = flight.knock_on.favor.sender
  spec lot = lot_beside(lot_beside(yard.lot_of(sender.home), sender.side), sender.side)
  spec is_facing = someone.floor == sender.floor and someone.side != sender.side
  claim (flight.receiver() == someone) == (yard.lot_of(someone.home) == lot and is_facing)
}

// The pictures rely on this: nothing lands on Gerald when he's away, or on another knock-on.
pub proof fn knock_ons_never_meet(yard: Yard, one: Flight, other: Flight) {
  require one.knock_on.flight(yard) == one and other.knock_on.flight(yard) == other
  claim one.receiver() != other.knock_on.source
  claim one == other or one.receiver() != other.receiver()
}

// They rely on this too: the only mark that a knock-on can find on its receiver is lipstick.
pub proof fn only_the_waltz_follows_a_favor(yard: Yard, flight: Flight, favor: Favor) {
  require flight.knock_on.flight(yard) == flight
  claim if flight.receiver() == favor.delivery(yard).receiver() {
    flight.knock_on == :waltz and favor == :kiss
  }
}
