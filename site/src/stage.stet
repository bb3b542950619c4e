// The canvas, the loop that keeps it moving, and the hand that turns it.
import browser
import extra/gestures
import ./marker/paint
import ./marker/surface { Point }
import ./picture/camera { Lens }
import ./picture/scene { Scene }
import ./rules/play { longest_frame_ms }
import ./rules/yard { Block }
import ./show
import ./viewpoint

var pointers = gestures.Pointers()
var flick = gestures.Flick()

// The picture moves under a resting pointer, so the block that it's on is found anew in each frame.
var pointer_place: Point? = none
var pointed_at: Block? = none

fn prefers_stillness() -> Bool { Window.matches_media("(prefers-reduced-motion: reduce)") }

fn current_scene(size: Point) -> Scene {
  Scene {
    yard: show.play.yard,
    morning_ms: show.play.morning_ms,
    lens: Lens(viewpoint.camera, size),
    walk: show.play.walk(),
    rousing: show.rousing,
    pointed_at: @pointed_at,
    darkness: show.darkness,
    seconds: if prefers_stillness() { 0.0 } else { show.seconds },
  }
}

fn animate(canvas: HTMLCanvasElement) {
  var last_frame: Int? = none
  loop {
    now = (await Window.next_frame()).to_int_clamped()
    ms = (now - (last_frame else now)).clamp(0, longest_frame_ms)
    last_frame = now
    show.advance(ms)
    viewpoint.advance(show.play, ms, prefers_stillness())
    size = paint.size_of(canvas)
    @pointed_at = if @pointer_place is some(place) { block_at(place, size) } else { none }
    paint.paint(canvas, current_scene(size).marks())
  }
}

fn block_at(place: Point, size: Point) -> Block? {
  if show.is_night { current_scene(size).block_at(place) } else { none }
}

fn block_under(event: PointerEvent) -> Block? {
  block_at(Point { x: event.x, y: event.y }, Point { x: event.width, y: event.height })
}

fn press(event: PointerEvent) {
  if event.button != 0 { return }
  @pointers.press(event)
  @flick = gestures.Flick()
  viewpoint.coast(0)
}

fn move(event: PointerEvent) {
  @pointer_place = Point { x: event.x, y: event.y }
  if @pointers.move(event) is some(motion) {
    @flick.add(motion, event.time_stamp)
    viewpoint.handle(motion)
  }
}

fn lift(event: PointerEvent) {
  if @pointers.lift(event) {
    if block_under(event) is some(block) { show.pick(block) } else { show.drop_pick() }
  }

  if @flick.speed(event.time_stamp) is some((across, _)) { viewpoint.coast(across) }
}

fn steer(event: KeyEvent) {
  motion = gestures.key(event, 500, 500) else return
  event.prevent_default()
  viewpoint.handle(motion)
}

pub view Stage() {
  live order = show.play.yard.blocks.map(block => block.title).join(", ")

  <div class="stage">
    <canvas
      id="stage"
      class.pointing={show.is_night and @pointed_at is not none}
      role="img"
      tabindex="0"
      aria-label="A ring of six blocks: {@order}. The arrow keys turn it."
      on.mount={await animate(element)}
      on.pointerdown={press(event)}
      on.pointermove={move(event)}
      on.pointerup={lift(event)}
      on.pointerleave={@pointer_place = none}
      on.pointercancel={@pointers.cancel(event)}
      on.wheel.prevent={viewpoint.handle(gestures.wheel(event, always_zooms: true))}
      on.keydown={steer(event)}
    ></canvas>
    if viewpoint.is_held {
      <button class="follow" on.click={viewpoint.let_go()}>"Follow the action"</button>
    } else {
      <p class="follow">"Drag to turn the courtyard"</p>
    }
  </div>
}
