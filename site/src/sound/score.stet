// What there is to hear, as lists of notes.
import ../picture/tiptoe
import ../rules/cast { Favor }
import ../rules/episodes { Episode }
import ../rules/knock_ons { KnockOn }
import ../rules/night { Walk }
import ../rules/stories { Ending }
import ../rules/timetable
import ../rules/yard { Swap, Yard }

pub type Voice = flute | pluck | brass | hiss

// A note slides from one pitch to another. Times are in seconds, and pitches in hertz.
pub data Note { voice: Voice, at: F64, length: F64, from: F64, to: F64 }

fn slide(voice: Voice, at: F64, length: F64, from: F64, to: F64) -> List<Note> {
  [Note { voice, at, length, from, to }]
}

fn tune(voice: Voice, at: F64, beat: F64, pitches: [F64]) -> List<Note> {
  List.filled_by(pitches.size, i => Note {
    voice,
    at: at + beat * F64(i),
    length: beat * 1.4,
    from: pitches[i],
    to: pitches[i],
  })
}

pub fn birdsong() -> List<Note> {
  [0.6, 0.75, 0.9, 1.4, 1.55].flat_map(at => slide(:flute, at, 0.09, 1800, 2600))
}

pub fn landing(episode: Episode) -> List<Note> {
  noise = match episode {
    :favor(delivery) => impact(delivery.favor)
    :knock_on(flight) => touchdown(flight.knock_on)
  }

  noise + verdict(episode.story().ending)
}

fn impact(favor: Favor) -> List<Note> {
  match favor {
    :coffee => tune(:flute, 0, 0.09, [300, 380, 330, 440, 390, 520, 460, 600])
    :kiss => slide(:flute, 0, 0.25, 400, 900) + slide(:pluck, 0.27, 0.06, 1500, 500)
    :cat => slide(:brass, 0, 0.25, 520, 820) + slide(:brass, 0.18, 0.4, 820, 460)
    :shave => tune(:hiss, 0, 0.18, [2400, 1500, 2400, 1500])
    :pancake => slide(:pluck, 0, 0.16, 240, 70) + slide(:hiss, 0, 0.1, 900, 400)
    :hat => slide(:flute, 0, 0.14, 180, 520)
  }
}

// The sound of any knock-on that sets off after one moment of a morning, and no later than another.
pub fn launches(yard: Yard, from_ms: Size, to_ms: Size) -> List<Note> {
  KnockOn.all
    .filter(it => it.is_set_off(yard) and from_ms < timetable.launch_ms(yard, it) <= to_ms)
    .flat_map(takeoff)
}

fn takeoff(knock_on: KnockOn) -> List<Note> {
  match knock_on {
    :gerald => slide(:hiss, 0, 0.3, 1200, 3000) + slide(:flute, 0, 1.1, 400, 1700)
    :cat => slide(:pluck, 0, 0.3, 90, 260) + slide(:brass, 0.1, 1.1, 900, 420)
    :bubble => slide(:brass, 0, 0.35, 117, 175) + tune(:flute, 0.3, 0.2, [660, 740, 660, 784])
    :waltz => tune(:flute, 0, 0.24, [294, 294, 370, 440, 440])
    :hat => slide(:pluck, 0, 0.07, 300, 1100) + slide(:hiss, 0.06, 0.8, 3600, 900)
  }
}

fn touchdown(knock_on: KnockOn) -> List<Note> {
  match knock_on {
    :gerald => slide(:flute, 0, 0.12, 900, 220) + slide(:hiss, 0.08, 0.4, 2600, 1200)
    :cat => slide(:pluck, 0, 0.2, 160, 55) + slide(:brass, 0.15, 0.3, 600, 980)
    :bubble => tune(:flute, 0, 0.1, [260, 520, 300, 620, 340, 760])
    :waltz => tune(:pluck, 0, 0.24, [147, 440, 440]) + tune(:flute, 0.24, 0.24, [880, 740])
    :hat => slide(:pluck, 0, 0.14, 200, 80) + tune(:hiss, 0.2, 0.22, [700, 520])
  }
}

fn verdict(ending: Ending) -> List<Note> {
  match ending {
    :ordinary => tune(:pluck, 0.9, 0.16, [392, 523])
    :mishap => tune(:brass, 0.9, 0.28, [233, 220, 208]) + slide(:brass, 1.74, 0.9, 196, 175)
    :better => tune(:flute, 0.9, 0.17, [523, 659, 784, 1047, 784, 1047, 1319])
  }
}

// The footsteps and shushes that begin between two moments of a walk.
pub fn tiptoeing(before: Walk, after: Walk) -> List<Note> {
  remark = tiptoe.remark(after) else return []
  var notes = List<Note>()
  step = tiptoe.steps_taken(after)
  if step != tiptoe.steps_taken(before) {
    notes += tune(:pluck, 0, 0.1, [[220.0, 262.0, 294.0, 311.0, 330.0, 262.0][step % 6]])
  }

  if tiptoe.remark(before)?.text != remark.text {
    notes += if remark.is_shush() {
      slide(:hiss, 0, 0.9, 3200, 4200)
    } else {
      slide(:brass, 0, 0.3, 70, 130)
    }
  }

  notes
}

test "a walk has two shushes, however many frames it takes" {
  frame = each(16, 250)
  walk = Walk { swap: Swap { first: :rose, second: :plum }, ms: 0, whole_ms: 5150 }
  var notes = List<Note>()
  for i in 0..5150 / frame {
    notes += tiptoeing(Walk { ..walk, ms: i * frame }, Walk { ..walk, ms: (i + 1) * frame })
  }

  expect notes.count(note => note.voice == :hiss) == 2
}

test "each knock-on is heard to set off once, and an ordinary morning has none" {
  frame = each(16, 100, 250)
  yard = Yard().after(Swap { first: :rose, second: :mint })
  var notes = List<Note>()
  for ms in 0..63_000 by frame { notes += launches(yard, ms, ms + frame) }
  expect notes == takeoff(:bubble) + takeoff(:waltz)
  expect launches(Yard(), 0, 63_000).is_empty()
}
