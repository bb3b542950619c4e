import test_tabs { wait }
import ./helpers { canvas, glimpse, open_courtyard }

with test_tabs

test "the page opens on a green lawn" {
  tab = open_courtyard()
  box = tab.bounding_box(canvas())
  lawn = tab.color_at(canvas(), box.width / 2.0, box.height - 48.0)
  expect lawn.g > lawn.r and lawn.g > lawn.b
}

test "a drag takes hold of the courtyard and turns it, until it's given back" {
  tab = open_courtyard()
  before = glimpse(tab)
  tab.point_at(canvas(), 300, 400)
  tab.pointer_down()
  tab.point_at(canvas(), 500, 400)
  tab.pointer_up()
  wait(250ms)
  expect glimpse(tab) != before
  tab.click("Follow the action")
  expect tab.is_visible("Drag to turn the courtyard")
}

test "the arrow keys turn it too" {
  tab = open_courtyard()
  tab.press_in(canvas(), "left")
  expect tab.is_visible("Follow the action")
}
