// The proof that a night's plan is carried out. Nothing here runs on the page.
import ./knock_ons { KnockOn }
import ./play { Play }
import ./yard { Swap }

type FrameMs = u32 where it > 0

// How much is left of the walk that's under way.
spec fn walking_ms_left(play: Play) -> Int {
  walk = play.walk() else return 0
  if play.night.called_off is none { max(0, walk.whole_ms - walk.ms) } else { walk.ms }
}

// How many pairs have yet to sit down.
spec fn pairs_left(play: Play) -> Int {
  play.night.swaps.size + (if play.night.called_off is none { 0 } else { 1 })
}

// Dawn does come, however uneven the frames are, and on the courtyard that was planned. The list of
// frames is of any length, and is repeated if it runs out.
fn wait_for_dawn(edit play: Play, frames: [FrameMs]) {
  require play.is_night() and frames.size > 0 and play.day < Int.max_value()
  claim terminates
  claim never panics
  claim play.yard == old play.planned_yard()
  claim play.morning_ms == 0 and play.seen.is_empty() and play.begun.is_empty()

  play.ask_for_dawn()
  var next = 0
  while play.is_night() {
    invariant play.planned_yard() == old play.planned_yard()
    invariant play.is_dawn_due()
      or (play.morning_ms == 0 and play.seen.is_empty() and play.begun.is_empty())
    decreases (if play.is_night() { pairs_left(play) + 1 } else { 0 }, walking_ms_left(play))

    _ = play.advance(frames[next])
    next = (next + 1) % frames.size
  }
}

// After any night at all, only the day's number tells this dawn from the first.
pub fn putting_back_restores_the_first_dawn(edit play: Play, frames: [FrameMs]) {
  require play.is_night() and frames.size > 0 and play.day < Int.max_value()
  spec first = Play()
  claim terminates
  claim never panics
  claim play.yard == first.yard and play.morning_ms == first.morning_ms and play.seen == first.seen
  claim play.night == first.night and play.dawn_due_on == first.dawn_due_on
  claim play.begun == first.begun
  claim every knock_on: KnockOn { knock_on.flight(play.yard) is none }

  play.put_back()
  wait_for_dawn(edit play, frames)
}

type Step = pair(Swap) | put_back

// However far the blocks get between a step and its Undo, dawn comes on the courtyard that was
// planned before it. By wait_for_dawn, that's where it would have come if neither had happened.
fn undoing_a_step_restores_the_dawn(
  edit play: Play,
  step: Step,
  meanwhile: [FrameMs],
  frames: [FrameMs],
) {
  require play.is_night() and frames.size > 0 and play.day < Int.max_value()
  require step == :put_back or play.night.picked is none
  claim terminates
  claim play.morning_ms == 0 and play.yard == old play.planned_yard()

  if step is :pair(swap) {
    play.pick(swap.first)
    play.pick(swap.second)
  } else {
    play.put_back()
  }

  for ms in meanwhile {
    invariant play.is_night() and play.day == old play.day and play.night.picked is none
    invariant not play.is_dawn_due()
    invariant play.night.earlier_plans.last() == old play.planned_yard()

    _ = play.advance(ms)
  }

  play.undo()
  wait_for_dawn(edit play, frames)
}

// Nobody has to watch a swap that was undone before its turn, and no other pair loses its own.
fn an_undone_pair_leaves_the_line(edit play: Play, swap: Swap) {
  require play.is_night() and play.night.picked is none
  claim play.night.swaps == old play.night.swaps

  play.pick(swap.first)
  play.pick(swap.second)
  play.undo()
}
