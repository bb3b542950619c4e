// Which of the thirty stories the viewer has seen.
import json { Json }
import ./cast { Delivery, Favor }
import ./stories
import ./yard

pub data Scrapbook { kept: List<Delivery> = [] }
pub Scrapbook is Json

pub const story_count = Favor.all.sum(favor => favor.possible_deliveries().size)

pub fn Scrapbook.keep(edit self, delivery: Delivery) {
  claim every other: Delivery {
    @kept.has(other) == (other == delivery or (old @kept).has(other))
  }

  if not @kept.has(delivery) { @kept.push(delivery) }
}

pub fn Scrapbook.count_for(self, favor: Favor) -> Int {
  favor.possible_deliveries().count(delivery => @kept.has(delivery))
}

pub fn Scrapbook.count(self) -> Int { Favor.all.sum(favor => @count_for(favor)) }

// The lonely, and what would give each a better morning.
table Wish | favor: Favor | block: yard.Block | hint: Str {
  nurse    | :coffee      | :bluebell         | "Nurse Ada comes home to an empty mug."
  widower  | :pancake     | :bluebell         | "Mr. Finch holds out an empty plate."
  magician | :hat         | :rose             | "The Great Zucchini has nowhere to keep his rabbit."
}

fn Wish.delivery(self) -> Delivery { Delivery { favor: @favor, block: @block } }

pub fn Scrapbook.hint(self) -> Text {
  Wish.all.first_where(wish => not @kept.has(wish.delivery()))?.hint
    else "You've made three matches. Can one morning hold them all?"
}

test "each hint leads to a better morning" {
  expect Wish.all.all(wish => stories.story(wish.delivery()).ending == :better)
}
