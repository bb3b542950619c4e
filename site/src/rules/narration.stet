// The caption for each moment of the play.
import ./cast { Favor }
import ./knock_ons { knock_on_count }
import ./play { Play }
import ./stories { Ending, story }
import ./timetable
import ./yard { Yard }

pub fn narrate(play: Play) -> Text {
  ms = play.morning_ms else return at_night(play)
  if play.current_episode() is some(episode) {
    if ms < timetable.turn(play.yard, episode).landing_ms { return episode.opening() }
    return episode.story().caption
  }

  if ms >= timetable.turns_end_ms(play.yard) { return summary(play.yard) + aftermath(play.yard) }
  if play.day > 1 { return "Dawn. Everyone does exactly what they always do." }
  "An ordinary morning. The neighbors know it so well that they do it with their eyes shut."
}

fn count(yard: Yard, ending: Ending) -> Int {
  Favor.all.count(favor => story(favor.delivery(yard)).ending == ending)
}

fn summary(yard: Yard) -> Text {
  (mishaps, better) = (count(yard, :mishap), count(yard, :better))
  if yard == Yard() {
    return "Everything went where it always goes. It would be a shame if anything moved."
  }

  if mishaps + better == 0 {
    return "Every block has moved, but each has kept its neighbors. Nobody notices."
  }

  mishap_words = mishaps.with_noun("mishap", "mishaps")
  match better {
    0 => "{mishap_words}, and nobody will admit to a thing."
    3 => "Nobody in the courtyard is lonely today. That was well worth {mishap_words}."
    else => "{mishap_words}, but {2 * better} lonely people had a better morning."
  }
}

fn aftermath(yard: Yard) -> Text {
  total = knock_on_count(yard)
  if total == 0 { "" } else { " It all led to {total.with_noun("knock-on", "knock-ons")}." }
}

fn at_night(play: Play) -> Text {
  if play.night.picked is some(block) {
    return "{block.title} is awake. Pick another block to swap with it."
  }

  if play.is_dawn_due() { return "The sun is waiting for everyone to sit down." }
  if play.night.swaps.first() is some(swap) {
    return "{swap.first.title} and {swap.second.title} are changing places. Shhh."
  }

  if play.yard == Yard() {
    return "Night. Every block is asleep in its usual place. Pick two to swap."
  }

  "Nobody heard a thing. Swap some more, or bring the dawn."
}
