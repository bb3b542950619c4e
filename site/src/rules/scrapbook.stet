// Which of the fifty stories the viewer has seen.
import json { Json }
import ./cast { Delivery, Favor }
import ./episodes { Episode }
import ./knock_ons { Flight, all_flights }
import ./stories
import ./yard

// Favors and knock-ons are saved apart, so a scrapbook from before there were knock-ons still
// reads.
pub data Scrapbook { kept: List<Delivery> = [], knock_ons: List<Flight> = [] }
pub Scrapbook is Json

pub const story_count =
  Favor.all.sum(favor => favor.possible_deliveries().size) + all_flights().size

pub fn Scrapbook.has(self, episode: Episode) -> Bool {
  match episode {
    :favor(delivery) => @kept.has(delivery)
    :knock_on(flight) => @knock_ons.has(flight)
  }
}

pub fn Scrapbook.keep(edit self, episode: Episode) {
  claim every other: Episode { @has(other) == (other == episode or (old self).has(other)) }

  if @has(episode) { return }
  match episode {
    :favor(delivery) => @kept.push(delivery)
    :knock_on(flight) => @knock_ons.push(flight)
  }
}

pub fn Scrapbook.keep_all(edit self, other: Scrapbook) {
  claim every episode: Episode {
    @has(episode) == (other.has(episode) or (old self).has(episode))
  }

  for delivery in other.kept { @keep(:favor(delivery)) }
  for flight in other.knock_ons { @keep(:knock_on(flight)) }
}

// The knock-ons share a page, since a gap on a favor's own page would give its mishap away.
pub type Page = favor(Favor) | knock_ons

pub fn pages() -> List<Page> { Favor.all.map(favor => Page.favor(favor)) + [:knock_ons] }

pub fn Page.title(self) -> Text {
  if self is :favor(favor) { favor.title } else { "Knock-ons" }
}

pub fn Page.episodes(self) -> List<Episode> {
  match self {
    :favor(favor) => favor.possible_deliveries().map(delivery => Episode.favor(delivery))
    :knock_ons => all_flights().map(flight => Episode.knock_on(flight))
  }
}

pub fn Scrapbook.count_for(self, page: Page) -> Int { page.episodes().count(it => @has(it)) }

pub fn Scrapbook.count(self) -> Int { pages().sum(page => @count_for(page)) }

const no_clue = "One thing leads to another. But which thing?"

pub fn Scrapbook.clue(self, episode: Episode) -> Text {
  claim if episode is :knock_on(flight) and not @kept.has(flight.knock_on.mishap()) {
    result == no_clue
  }

  match episode {
    :favor(Delivery { favor, block }) =>
      "Try {block.title} at the end of the {favor.name} arrow from {favor.sender.home.title}."
    :knock_on(flight) => {
      mishap = flight.knock_on.mishap()
      if not @kept.has(mishap) { return no_clue }
      "Send the {mishap.favor.name} to {mishap.receiver().title}, with {flight.receiver().title} next in line."
    }
  }
}

// The lonely, and what would give each a better morning.
table Wish | favor: Favor | block: yard.Block | hint: Str {
  nurse    | :coffee      | :bluebell         | "Nurse Ada comes home to an empty mug."
  widower  | :pancake     | :bluebell         | "Mr. Finch holds out an empty plate."
  magician | :hat         | :rose             | "The Great Zucchini has nowhere to keep his rabbit."
}

fn Wish.delivery(self) -> Delivery { Delivery { favor: @favor, block: @block } }

pub fn Scrapbook.hint(self) -> Text {
  Wish.all.first_where(wish => not @kept.has(wish.delivery()))?.hint
    else "You've made three matches. Can one morning hold them all?"
}

test "each hint leads to a better morning" {
  expect Wish.all.all(wish => stories.story(wish.delivery()).ending == :better)
}

test "no knock-on grants a wish, even if it reaches the one who made it" {
  wishes = Wish.all[..each(0..3)].map(wish => wish.delivery())
  expect Scrapbook { kept: wishes, knock_ons: all_flights() }.hint()
    == Scrapbook { kept: wishes }.hint()
}
