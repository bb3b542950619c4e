// The play that's on, and what the viewer can do to it.
import ./rules/cast { Favor }
import ./rules/cast { Favor }
import ./viewpoint
import ./rules/play { Play }
import ./rules/yard { Block }

const twilight_ms = 1400.0

pub var play = Play()
pub var is_paused = false

// How dark it is, from 0 to 1, and a clock for whatever merely drifts or quivers.
pub var darkness = 0.0
pub var seconds = 0.0

pub live is_night = @play.is_night()

pub fn advance(ms: Size) {
  if @is_paused { return }
  _ = @play.advance(ms)
  @seconds += F64(ms) / 1000.0
  @darkness = (@darkness + F64(if @is_night { ms } else { -ms }) / twilight_ms).clamp(0, 1)
}

pub fn toggle_pause() { @is_paused = not @is_paused }

pub fn wind_to(favor: Favor) {
  @play.wind_to(favor)
  resume()
}

pub fn skip_to_night() {
  @play.skip_to_night()
  resume()
}

fn resume() {
  @is_paused = false
  viewpoint.let_go()
}
