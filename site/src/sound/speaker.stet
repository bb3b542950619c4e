// Plays notes through the browser, once the viewer has asked for sound.
import browser
import random
import ./score { Note }

pub var is_on = false

// A browser allows sound only after a click, so this is made when it's turned on.
var audio: AudioContext? = none

// Notes are handed to it seconds ahead, so it has to go for the page to fall silent.
tested claim @is_on or @audio is none

pub fn toggle() {
  @is_on = not @is_on
  if @audio.take() is some(context) { silence(context) }
  if @is_on and window.supports("AudioContext") { @audio = AudioContext() }
  play(score.birdsong())
}

action silence(context: AudioContext) {
  overlap if running

  await context.close()
}

pub fn play(notes: [Note]) {
  if not @is_on { return }
  context = @audio else return
  for note in notes {
    start = context.current_time + note.at
    volume = GainNode(context, gain: 0)
    volume.gain.set_value_at_time(0, start)
    volume.gain.linear_ramp_to_value_at_time(
      if note.voice == :brass { 0.04 } else { 0.14 },
      start + 0.015,
    )
    volume.gain.linear_ramp_to_value_at_time(0, start + note.length)
    source = if note.voice == :hiss {
      hiss(context, note, start)
    } else {
      tone(context, note, start)
    }

    source.connect(volume)
    volume.connect(context.destination)
  }
}

fn glide(pitch: AudioParam, note: Note, start: F64) {
  pitch.set_value_at_time(note.from, start)
  pitch.exponential_ramp_to_value_at_time(note.to, start + note.length)
}

fn tone(context: AudioContext, note: Note, start: F64) -> AudioNode {
  oscillator = OscillatorNode(context, type: match note.voice {
    :brass => :sawtooth
    :pluck => :triangle
    :flute | :hiss => :sine
  })

  glide(oscillator.frequency, note, start)
  oscillator.start(start)
  oscillator.stop(start + note.length)
  oscillator
}

// White noise, of which only the part near the note's pitch gets through.
fn hiss(context: AudioContext, note: Note, start: F64) -> AudioNode {
  var generator = random.new(1)
  samples = List.filled_by(22_050, _ => F32(generator.float() * 2.0 - 1.0))
  buffer = context.create_buffer(1, samples.size, 22_050)
  buffer.copy_to_channel(samples, 0)
  noise = AudioBufferSourceNode(context, buffer: buffer)
  filter = BiquadFilterNode(context, type: :bandpass)
  glide(filter.frequency, note, start)
  noise.connect(filter)
  noise.start(start)
  filter
}
