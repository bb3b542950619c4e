// The camera, which follows the action until the viewer takes hold of it.
import extra/gestures { Motion }
import ./picture/camera { Camera }
import ./picture/director
import ./rules/play { Play }

const radians_per_pixel = 0.006

pub var camera = Camera { turn: -0.6 }
pub var is_held = false

// How fast the courtyard is coasting after a flick, in pixels a millisecond.
var coasting = 0.0

// How close the viewer wants to be. A drag starts this at 0, to show the whole courtyard.
var closeness = 0.0

// If `cuts`, the camera jumps from shot to shot, for those who'd rather it didn't swing.
pub fn advance(play: Play, ms: Size, cuts: Bool) {
  share = director.swing(ms, cuts)
  if @is_held {
    @camera = @camera.toward(Camera { ..@camera, closeness: @closeness }, share)
    @camera.turn -= @coasting * F64(ms) * radians_per_pixel
    @coasting *= (-F64(ms) / 300.0).exp()
  } else {
    @camera = @camera.toward(director.shot(play, @camera, cuts), share)
  }
}

pub fn handle(motion: Motion) {
  if not @is_held {
    @closeness = if motion.scale == 1.0 { 0.0 } else { @camera.closeness }
  }

  @is_held = true
  @coasting = 0.0
  @camera.turn -= motion.dx * radians_per_pixel
  @camera.tilt = (@camera.tilt + motion.dy * 0.0015).clamp(0.22, 0.85)
  @closeness = (@closeness + motion.scale.ln()).clamp(0, 1)
}

pub fn coast(speed: F64) { @coasting = speed.clamp(-3, 3) }

pub fn let_go() { @is_held = false }
