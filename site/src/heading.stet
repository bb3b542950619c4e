// The marker's lettering, for the words round the canvas.
import ./marker/letters { Stroke, lettering }

// A curve is rounded off by cutting each of its corners.
fn path(stroke: Stroke) -> Text {
  var steps = ""
  for i, (x, y) in stroke.points {
    if i == 0 {
      steps += "M{x} {-y}"
    } else if stroke.is_curve and stroke.points.get(i + 1) is some((next_x, next_y)) {
      steps += "Q{x} {-y} {(x + next_x) / 2.0} {-(y + next_y) / 2.0}"
    } else {
      steps += "L{x} {-y}"
    }
  }

  steps
}

pub view Lettered(text: Str) {
  live words = lettering(text)

  <span class="sr-only">{text}</span>
  <svg class="lettered" viewBox="-1 -9.5 {@words.width + 2.0} 11" aria-hidden="true">
    <path d={@words.strokes.map(path).join("")}/>
  </svg>
}
