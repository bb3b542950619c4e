// The canvas, and the loop that keeps it moving.
import browser
import ./marker/paint
import ./picture/camera { Camera, Lens }
import ./picture/scene { Scene }
import ./rules/play { Play }

fn animate(canvas: HTMLCanvasElement) {
  loop {
    now = await Window.next_frame()
    lens = Lens(Camera { turn: 0.3 }, paint.size_of(canvas))
    paint.paint(canvas, Scene { play: Play(), lens, seconds: now / 1000.0 }.marks())
  }
}

pub view Stage() {
  <canvas
    id="stage"
    role="img"
    aria-label="The courtyard"
    on.mount={await animate(element)}
  ></canvas>
}
