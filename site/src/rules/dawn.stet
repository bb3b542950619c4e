// The proof that a night's plan is carried out. Nothing here runs on the page.
import ./knock_ons { KnockOn }
import ./play { Play }

type FrameMs = u32 where it > 0

// How much is left of the walk that's under way.
spec fn walking_ms_left(play: Play) -> Int {
  walk = play.walk() else return 0
  max(0, walk.whole_ms - walk.ms)
}

// Dawn does come, however uneven the frames are, and on the courtyard that was planned. The list of
// frames is of any length, and is repeated if it runs out.
fn wait_for_dawn(edit play: Play, frames: [FrameMs]) {
  require play.is_night() and frames.size > 0 and play.day < Int.max_value()
  claim terminates
  claim never panics
  claim play.yard == old play.planned_yard()
  claim play.morning_ms == 0 and play.seen.is_empty() and play.begun.is_empty()

  play.ask_for_dawn()
  var next = 0
  while play.is_night() {
    invariant play.planned_yard() == old play.planned_yard()
    invariant play.is_dawn_due
      or (play.morning_ms == 0 and play.seen.is_empty() and play.begun.is_empty())
    decreases (if play.is_night() { play.night.swaps.size + 1 } else { 0 }, walking_ms_left(play))

    _ = play.advance(frames[next])
    next = (next + 1) % frames.size
  }
}

// After any night at all, only the day's number tells this dawn from the first.
pub fn putting_back_restores_the_first_dawn(edit play: Play, frames: [FrameMs]) {
  require play.is_night() and frames.size > 0 and play.day < Int.max_value()
  spec first = Play()
  claim terminates
  claim never panics
  claim play.yard == first.yard and play.morning_ms == first.morning_ms and play.seen == first.seen
  claim play.night == first.night and play.is_dawn_due == first.is_dawn_due
  claim play.begun == first.begun
  claim every knock_on: KnockOn { knock_on.flight(play.yard) is none }

  play.put_back()
  wait_for_dawn(edit play, frames)
}
