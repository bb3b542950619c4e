// A morning is told in episodes, each of which is a favor or a knock-on, with its own turn.
import ./cast { Delivery, Favor, Resident }
import ./knock_ons { Flight, KnockOn }
import ./sequels
import ./stories { Story }
import ./yard { Yard }

pub type Episode = favor(Delivery) | knock_on(Flight)

// The morning that a courtyard has, in order.
pub fn episodes(yard: Yard) -> List<Episode> {
  claim every episode: Episode { result.has(episode) == episode.happens_in(yard) }

  favors = Favor.all.map(favor => Episode.favor(favor.delivery(yard)))
  flights = KnockOn.all.filter_map(it => it.flight(yard))
  knock_ons = flights.map(flight => Episode.knock_on(flight))
  prove every favor: Favor { favors.has(:favor(favor.delivery(yard))) }
  prove every flight: Flight {
    flights.has(flight) == (flight.knock_on.flight(yard) == flight)
  }

  prove every flight in flights { knock_ons.has(:knock_on(flight)) }
  prove every episode: Episode {
    if episode.happens_in(yard) {
      match episode {
        :favor(delivery) => favors[Int(delivery.favor)] == episode and favors.has(episode)
        :knock_on(flight) => flights.has(flight) and knock_ons.has(episode)
      }
    }
  }

  favors + knock_ons
}

pub spec fn Episode.happens_in(self, yard: Yard) -> Bool {
  match self {
    :favor(delivery) => delivery.favor.delivery(yard) == delivery
    :knock_on(flight) => flight.knock_on.flight(yard) == flight
  }
}

pub fn Episode.receiver(self) -> Resident {
  match self {
    :favor(delivery) => delivery.receiver()
    :knock_on(flight) => flight.receiver()
  }
}

pub fn Episode.title(self) -> Text {
  match self {
    :favor(delivery) => delivery.favor.title
    :knock_on(flight) => flight.knock_on.title
  }
}

pub fn Episode.description(self) -> Text {
  match self {
    :favor(delivery) => "The {delivery.favor.name} reaches {@receiver().title}"
    :knock_on(flight) => "{flight.knock_on.subject} reaches {@receiver().title}"
  }
}

pub fn Episode.origin(self) -> Text {
  match self {
    :favor(delivery) => delivery.favor.sender.title
    :knock_on(flight) => flight.knock_on.origin
  }
}

pub fn Episode.opening(self) -> Text {
  match self {
    :favor(delivery) => stories.opening(delivery.favor)
    :knock_on(flight) => sequels.opening(flight.knock_on)
  }
}

pub fn Episode.story(self) -> Story {
  match self {
    :favor(delivery) => stories.story(delivery)
    :knock_on(flight) => sequels.sequel(flight)
  }
}
