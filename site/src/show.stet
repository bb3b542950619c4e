// The play that's on, and what the viewer can do to it.
import ./rules/episodes { Episode }
import ./rules/play { Play }
import ./rules/yard { Block, lot_count }
import ./saving
import ./sound/score
import ./sound/speaker
import ./viewpoint

const twilight_ms = 1400.0
const rousing_ms = 250.0
const reaction_time = 600ms

pub var play = Play()
pub var is_paused = false

// The play waits while the scrapbook is open.
pub var is_reading = false

// How dark it is, from 0 to 1, and a clock for whatever merely drifts or quivers.
pub var darkness = 0.0
pub var seconds = 0.0

// How far each block has been woken, from 0 to 1.
pub var rousing = [0.0; lot_count]

pub live is_night = @play.is_night()

// Which morning or night it is, and the latest one that the viewer has had time to notice.
live half_day = (@play.day, @is_night)
var noticed = @half_day

// Whether night or dawn has come so lately that the viewer may not have noticed.
pub live has_just_turned = @noticed != @half_day

task notice_turn {
  restart on @half_day

  await sleep(reaction_time)
  @noticed = @half_day
}

pub fn advance(ms: Size) {
  if @is_paused or @is_reading { return }
  advance_play(ms)
  @seconds += F64(ms) / 1000.0
  @darkness = faded(@darkness, @is_night, F64(ms) / twilight_ms)
  for i, block in Block.all {
    @rousing[i] = faded(@rousing[i], @play.night.is_waiting(block), F64(ms) / rousing_ms)
  }
}

fn advance_play(ms: Size) {
  (was_night, earlier_ms, earlier_walk) = (@is_night, @play.morning_ms, @play.walk())
  for episode in @play.advance(ms) {
    saving.keep(episode)
    speaker.play(score.landing(episode))
  }

  if earlier_ms is some(from) { speaker.play(score.launches(@play.yard, from, from + ms)) }
  if earlier_walk is some(before) and @play.walk() is some(after) {
    speaker.play(score.tiptoeing(before, after))
  }

  if was_night and not @is_night {
    viewpoint.let_go()
    speaker.play(score.birdsong())
  }
}

fn faded(level: F64, is_rising: Bool, step: F64) -> F64 {
  (if is_rising { level + step } else { level - step }).clamp(0, 1)
}

pub fn toggle_pause() { @is_paused = not @is_paused }

pub fn set_reading(is_open: Bool) { @is_reading = is_open }

pub fn wind_to(episode: Episode) {
  @play.wind_to(episode)
  resume()
}

pub fn skip_to_night() {
  @play.skip_to_night()
  resume()
}

pub fn pick(block: Block) { @play.pick(block) }

pub fn drop_pick() { @play.drop_pick() }

pub fn put_back() { @play.put_back() }

pub fn undo() { @play.undo() }

pub fn ask_for_dawn() { @play.ask_for_dawn() }

fn resume() {
  @is_paused = false
  viewpoint.let_go()
}
