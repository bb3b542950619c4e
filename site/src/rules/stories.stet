// What happens when each favor arrives at each block.
import ./cast { Delivery, Favor, Resident }

pub type Ending = ordinary | mishap | better

// The cry is lettered in a speech bubble, and the caption is told below the picture.
pub data Story { ending: Ending, cry: Text, caption: Text }

pub table opening(favor: Favor) -> Str {
  :coffee  => "Without opening her eyes, Mrs. Bellini pours the coffee…"
  :kiss    => "Dolores, still dreaming, leans out for her kiss…"
  :cat     => "Pip slides out the plank, and sends Biscuit the cat across…"
  :shave   => "Figaro lathers up, and reaches over with the brush…"
  :pancake => "Chef Bruno, snoring gently, flips the first pancake…"
  :hat     => "Miss Tuck casts off with a freshly brushed hat…"
}

pub fn story(delivery: Delivery) -> Story {
  claim never panics

  written(delivery.favor, delivery.receiver()) else panic("every delivery has a story")
}

fn written(favor: Favor, receiver: Resident) -> Story? {
  match favor {
    :coffee => coffee_story(receiver)
    :kiss => kiss_story(receiver)
    :cat => cat_story(receiver)
    :shave => shave_story(receiver)
    :pancake => pancake_story(receiver)
    :hat => hat_story(receiver)
  }
}

pub fn ordinary(cry: Str, caption: Str) -> Story { Story { ending: :ordinary, cry, caption } }
pub fn mishap(cry: Str, caption: Str) -> Story { Story { ending: :mishap, cry, caption } }
pub fn better(cry: Str, caption: Str) -> Story { Story { ending: :better, cry, caption } }

fn coffee_story(receiver: Resident) -> Story? {
  match receiver {
    :grump => ordinary(
      "HMPH.",
      "The coffee lands in Mr. Grunt's cup. In eleven years, he has never said thank you.",
    )
    :trombonist =>
      mishap("BLORP!", "The coffee goes into the trombone. Otis plays a B flat, with two sugars.")
    :nurse => better(
      "FOR ME?",
      "Nobody has ever poured Nurse Ada a coffee. Nobody has ever thanked Mrs. Bellini. They talk until noon.",
    )
    :captain => mishap(
      "SQUALL!",
      "Captain Stubbs takes a full pot on the chin, and orders all hands to the pumps.",
    )
    :goldfish => mishap(
      "WHEEEE!",
      "Gerald the goldfish gets a double espresso, and swims to Portugal and back.",
    )
    else => none
  }
}

fn kiss_story(receiver: Resident) -> Story? {
  match receiver {
    :sweetheart =>
      ordinary("MWAH.", "The kiss lands on Rollo. Neither of them has ever been awake for it.")
    :bulldog => mishap(
      "SLURP!",
      "The kiss lands on the bulldog, who returns it. Dolores thinks Rollo has improved.",
    )
    :cactus => mishap("PRICKLE!", "Dolores kisses a cactus. She really must ask Rollo to shave.")
    :widower => mishap(
      "MADAM!",
      "Mr. Finch is kissed without an introduction. His spectacles won't clear until Thursday.",
    )
    :diver =>
      mishap("CLONK!", "Dolores kisses a diving helmet. Rollo seems so cold and distant lately.")
    else => none
  }
}

fn cat_story(receiver: Resident) -> Story? {
  match receiver {
    :granny => ordinary("PURRR.", "The cat reports to Granny Oona's cushion for the day shift.")
    :banker => mishap(
      "SNUG.",
      "Mr. Dunn wears the cat to the bank. He's too senior for anyone to mention it.",
    )
    :chimney => mishap(
      "FOOMP!",
      "The cat sits on a chimney. Pip sent a ginger one, and will be getting a black one back.",
    )
    :weathercock => mishap(
      "MEOOOW!",
      "The cat boards the weathercock. Today's wind is north, east, south, west and furious.",
    )
    :parrot => mishap(
      "WOOF!",
      "The cat can't believe its luck, until the parrot says the only word that it knows.",
    )
    else => none
  }
}

fn shave_story(receiver: Resident) -> Story? {
  match receiver {
    :captain =>
      ordinary("AHOY.", "The brush finds Captain Stubbs's chin, just where it was yesterday.")
    :bust =>
      mishap(". . .", "Figaro lathers a marble bust. It's the best listener that he has ever had.")
    :grump => mishap(
      "FROTHY.",
      "Mr. Grunt gets a cup of shaving foam. So this is a cappuccino. He doesn't care for it.",
    )
    :trombonist => mishap(
      "BLUBBLE!",
      "Figaro soaps the trombone. Otis plays his scales, and they float off over the rooftops.",
    )
    :goldfish => mishap(
      "HO HO HO.",
      "Gerald the goldfish gets a long white beard, and is at last taken seriously.",
    )
    else => none
  }
}

fn pancake_story(receiver: Resident) -> Story? {
  match receiver {
    :bulldog =>
      ordinary("GULP.", "The pancake goes to the bulldog. Bruno has nobody else to cook for.")
    :cactus => mishap("THWUP!", "The pancake is speared by a cactus, which is glad of the shade.")
    :sweetheart => mishap(
      "DARLING!",
      "Rollo gets a hot pancake full in the face. It's the warmest kiss of his life.",
    )
    :gramophone =>
      mishap("OOM-PAH!", "The pancake drops on a gramophone. It turns out to be a waltz.")
    :widower => better(
      "JOIN ME?",
      "Mr. Finch still lays the table for two. Today there's a pancake on it, and a chef coming round with the syrup.",
    )
    else => none
  }
}

fn hat_story(receiver: Resident) -> Story? {
  match receiver {
    :banker => ordinary("QUITE.", "The hat comes down on Mr. Dunn, who is now ready for the bank.")
    :granny => mishap(
      "GOOD PUSS.",
      "Granny Oona strokes the hat for an hour. It has never been so well behaved.",
    )
    :chimney => mishap(
      "PUFF!",
      "The hat lands on a chimney, which raises it politely to everyone who passes.",
    )
    :weathercock => mishap(
      "SQUEAK!",
      "The weathercock gets a top hat, and will now point only at the better parts of town.",
    )
    :magician => better(
      "TA-DA!",
      "The Great Zucchini has had no hat for years, and Miss Tuck no flowers. He reaches in. The rabbit has kept them fresh.",
    )
    else => none
  }
}
