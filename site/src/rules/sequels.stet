// What happens when each knock-on arrives at each block.
import ./cast { Resident }
import ./knock_ons { Flight, KnockOn }
import ./stories { Story, better, mishap, ordinary }

pub table opening(knock_on: KnockOn) -> Str {
  :gerald => "Meanwhile, the espresso has reached Gerald's tail, and no bowl can hold him…"
  :cat    => "Meanwhile, the weathercock has got up to gale force, and the cat is down to one claw…"
  :bubble => "Meanwhile, Otis has been holding one long, soapy note…"
  :waltz  => "Meanwhile, the waltz has grown too big for the gramophone…"
  :hat    => "Meanwhile, the chimney has been keeping a great deal under its hat…"
}

pub fn sequel(flight: Flight) -> Story {
  claim never panics

  receiver = flight.receiver()
  written = match flight.knock_on {
    :gerald => gerald_story(receiver)
    :cat => cat_story(receiver)
    :bubble => bubble_story(receiver)
    :waltz => waltz_story(receiver)
    :hat => hat_story(receiver)
  }

  written else panic("every flight has a story")
}

fn gerald_story(receiver: Resident) -> Story? {
  match receiver {
    :grump => mishap(
      "WAITER!",
      "Gerald lands in Mr. Grunt's cup. In eleven years, his coffee has never before stared back.",
    )
    :trombonist => mishap(
      "GLUB!",
      "Gerald goes head first into the trombone. Otis has never had so many scales to practice.",
    )
    :nurse => mishap(
      "SAY AAH!",
      "Gerald drops into Nurse Ada's mug. She counts his pulse up to 400, and prescribes decaf.",
    )
    :captain => better(
      "MATEY!",
      "Captain Stubbs catches Gerald in his cap. At last, a shipmate who has also been to Portugal.",
    )
    else => none
  }
}

fn cat_story(receiver: Resident) -> Story? {
  match receiver {
    :banker => mishap(
      "SELL!",
      "The cat takes a controlling interest in Mr. Dunn's tie. He foresees a sharp downturn.",
    )
    :chimney => mishap(
      "MMMPH!",
      "The cat goes down the chimney head first. Downstairs, they hang up their stockings.",
    )
    :granny => ordinary(
      "LATE.",
      "The cat drops out of the sky on to Granny Oona's cushion. She docks it one sardine.",
    )
    :parrot => mishap(
      "MEOW?",
      "The cat gets the perch, and the parrot gets the underside. It's shocked into learning a second word.",
    )
    else => none
  }
}

fn bubble_story(receiver: Resident) -> Story? {
  match receiver {
    :bust => mishap(
      ". . . !",
      "The bubble lifts the marble bust off its shelf. It's the first Roman in space.",
    )
    :grump => mishap(
      "HEY!",
      "The bubble floats off with Mr. Grunt's cup. He's quite sure that he didn't order it to go.",
    )
    :captain => mishap(
      "DIVE!",
      "The bubble closes over Captain Stubbs's head. He concludes that he has sunk, and salutes.",
    )
    :goldfish => mishap(
      "EEK!",
      "The bubble bursts in Gerald's bowl. It's his first bath, and the walls are made of glass.",
    )
    else => none
  }
}

fn waltz_story(receiver: Resident) -> Story? {
  match receiver {
    :cactus => mishap(
      "ANYONE?",
      "The waltz reaches the cactus, which would love to dance cheek to cheek. There are no takers.",
    )
    :sweetheart => mishap(
      "DOLORES!",
      "Rollo waltzes in his sleep with the mop. He loves what she has done with her hair.",
    )
    :widower => better(
      "OUR SONG!",
      "It's the waltz from Mr. Finch's wedding. He twirls the spare plate, and remembers every step.",
    )
    :bulldog => mishap(
      "AROOO!",
      "The bulldog can smell his pancake in the waltz, but can't bite it. He howls in three-four time.",
    )
    else => none
  }
}

fn hat_story(receiver: Resident) -> Story? {
  match receiver {
    :banker => ordinary(
      "TOASTY.",
      "The hat comes down on Mr. Dunn, still smoking. How thoughtful of Miss Tuck to have warmed it.",
    )
    :magician => better(
      "PRESTO!",
      "A hat appears in a puff of smoke, doves and all. For once, the Great Zucchini had just said the word.",
    )
    :granny => mishap(
      "BAD PUSS!",
      "The sooty hat lands on Granny Oona's cushion. She has warned that cat before about smoking.",
    )
    :weathercock => mishap(
      "ECLIPSE!",
      "The hat jams over the weathercock's eyes. The forecast is dark, with outbreaks of soot.",
    )
    else => none
  }
}
