const square: List<Xy> = [(0, 0), (100, 0), (100, 100), (0, 100)]

fn drawn(seed: Int, tracing: Int) -> List<Mark> {
  var sketch = Sketch(1.0, tracing: tracing)
  sketch.begin(Surface {}, seed)
  sketch.color_in(square, colors.red)
  sketch.marks
}

test "a drawing holds still, until it's traced again" {
  expect drawn(5, 0) == drawn(5, 0)
  expect drawn(5, 0) != drawn(5, 1)
}

test "a scribble covers its shape, and strays only a little outside it" (seed: u16) {
  zigzag = drawn(seed, 0)[1].points

  // The square is 138 across the slant, and the zigzag turns at least every 8.6.
  expect zigzag.size >= 16
  expect zigzag.all(point => -8.0 < point.x < 108.0 and -108.0 < point.y < 8.0)
}

test "a scribble that turns near a corner doesn't shoot out of the far side" {
  expect drawn(23_813, 0)[1].points.all(point => -8.0 < point.x < 108.0)
}
