// The canvas: what it shows, and how it's turned, zoomed and tapped.
import test_tabs { BrowserTab, css, wait }
import ./helpers {
  canvas, caption, glimpse, open_at_dawn_after, open_at_night, open_courtyard, pick, swap, wake,
  watch, wind,
}

with test_tabs

test "the page opens on a green lawn" {
  set_time_limit(120s)
  tab = open_courtyard()
  box = tab.bounding_box(canvas())
  lawn = tab.color_at(canvas(), box.width / 2.0, box.height - 48.0)
  expect lawn.g > lawn.r and lawn.g > lawn.b
}

test "a drag takes hold of the courtyard and turns it, until it's given back" {
  set_time_limit(120s)
  tab = open_courtyard()
  before = glimpse(tab)
  tab.point_at(canvas(), 300, 400)
  tab.pointer_down()
  tab.point_at(canvas(), 500, 400)
  tab.pointer_up()
  wait(250ms)
  expect glimpse(tab) != before
  tab.click("Follow the action")
  expect tab.is_visible("Drag to turn the courtyard")
}

test "the arrow keys turn it too" {
  set_time_limit(120s)
  tab = open_courtyard()
  tab.press_in(canvas(), "left")
  expect tab.is_visible("Follow the action")
}

test "the camera is given back by a line of the list, a skip or a dawn, but not as night falls" {
  set_time_limit(120s)
  tab = open_courtyard()
  tab.press_in(canvas(), "left")
  expect tab.is_visible("Follow the action")
  wind(tab, "Hat")
  expect not tab.is_visible("Follow the action")

  tab.press_in(canvas(), "left")
  wait(12s)
  expect caption(tab).starts_with("Night.") and tab.is_visible("Follow the action")
  wake(tab)
  expect not tab.is_visible("Follow the action")

  tab.press_in(canvas(), "left")
  wait(1s)
  expect tab.is_visible("Follow the action")
  tab.click("Skip to night")
  expect not tab.is_visible("Follow the action")
}

test "the keys, the wheel and a pinch each zoom in, and back out to the whole courtyard" {
  set_time_limit(120s)
  tab = open_at_night()
  tab.set_reduced_motion(true)
  wait(250ms)
  whole = glimpse(tab)
  way = each(0..3)
  for is_inward in [true, false] {
    match way {
      0 => tab.press_in(canvas(), if is_inward { "+" } else { "-" })
      1 => tab.scroll_by(canvas(), 0, if is_inward { -300 } else { 3000 })
      else => {
        tab.finger_down(canvas(), 300, 300)
        tab.finger_down(canvas(), 400, 300, finger: 2)
        tab.finger_move(canvas(), if is_inward { 250 } else { 340 }, 300)
        tab.finger_move(canvas(), if is_inward { 450 } else { 360 }, 300, finger: 2)
        wait(1s)
        for finger in 1..=2 { tab.finger_up(finger: finger) }
      }
    }

    wait(250ms)
    expect (glimpse(tab) != whole) == is_inward
  }
}

// In the close shot of the cat's alley, this is its brow when it's under the parrot's beak.
fn is_cat_at_parrot(tab: BrowserTab) -> Bool {
  pixel = tab.color_at(canvas(), 556, 366)
  (pixel.r, pixel.g, pixel.b) == (247, 146, 46)
}

test "after a swap, the canvas has the cat reach the parrot just as the caption says so" {
  set_time_limit(120s)
  tab = open_at_dawn_after([("Bluebell Court", "Plum Mansions")])
  tab.set_reduced_motion(true)
  wind(tab, "Cat")
  wait(2250ms)
  expect not is_cat_at_parrot(tab) and caption(tab).starts_with("Pip slides out the plank")
  wait(250ms)
  expect is_cat_at_parrot(tab) and caption(tab).contains("parrot")
}

fn is_cat_on_cushion(tab: BrowserTab) -> Bool {
  row = List.filled_by(5, i => tab.color_at(canvas(), 515.0 + 8.0 * F64(i), 400))
  row.any(pixel => (pixel.r, pixel.g, pixel.b) == (247, 146, 46))
}

test "the canvas has the flung cat on Granny Oona's cushion, until the morning is wound back" {
  set_time_limit(120s)
  tab = open_at_dawn_after([("Bluebell Court", "Mint Cottage")])
  tab.set_reduced_motion(true)
  watch(tab, "7:10")
  for _ in 0..2 {
    // The camera has cut to her by now.
    wind(tab, "7:30")
    wait(3750ms)
    expect not is_cat_on_cushion(tab) and caption(tab).starts_with("Meanwhile")
    wait(1s)
    expect is_cat_on_cushion(tab) and caption(tab).contains("Granny Oona's cushion")
    wind(tab, "7:25")
  }
}

// At night, the nearest block stands just left of the middle of the picture.
const front_x = 400.0
const front_y = 548.0

fn is_front_block_red(tab: BrowserTab) -> Bool {
  wall = List.filled_by(9, i => tab.color_at(canvas(), front_x, front_y - 9.0 * F64(i)))
  wall.sum(it => it.r) > wall.sum(it => it.b)
}

fn tap_front(tab: BrowserTab) {
  tab.finger_down(canvas(), front_x, front_y)
  tab.finger_up()
}

// The finger rests before it lifts, so that the courtyard doesn't coast.
fn drag_by(tab: BrowserTab, pixels: F64) {
  tab.finger_down(canvas(), 100, 100)
  tab.finger_move(canvas(), 100.0 + pixels, 100)
  wait(1s)
  tab.finger_up()
}

test "a tap picks the block that's drawn there, before and after a swap" {
  set_time_limit(120s)
  tab = open_at_night()
  expect is_front_block_red(tab)
  tap_front(tab)
  expect caption(tab).starts_with("Tomato Towers is awake.")
  pick(tab, "Bluebell Court")
  wait(6s)
  expect not is_front_block_red(tab)
  tap_front(tab)
  expect caption(tab).starts_with("Bluebell Court is awake.")
}

test "neither a drag nor an interrupted touch picks a block" {
  set_time_limit(120s)
  tab = open_at_night()
  tab.finger_down(canvas(), front_x, front_y)
  tab.cancel_touch()
  tab.finger_down(canvas(), front_x, front_y)
  tab.finger_move(canvas(), front_x + 30.0, front_y)
  tab.finger_up()
  expect caption(tab).starts_with("Night.")
}

test "dragging the courtyard half way round brings the opposite block to the front" {
  set_time_limit(120s)
  tab = open_at_night()
  drag_by(tab, 524)
  tap_front(tab)
  expect caption(tab).starts_with("Bluebell Court is awake.")
}

test "dragging to the right brings round the block from the left" {
  set_time_limit(120s)
  tab = open_at_night()
  drag_by(tab, 175)
  tap_front(tab)
  expect caption(tab).starts_with("Plum Mansions is awake.")
}

test "a block that's out walking has left its lot empty" {
  set_time_limit(120s)
  tab = open_at_night()
  swap(tab, "Tomato Towers", "Bluebell Court")
  wait(2500ms)
  tap_front(tab)
  expect caption(tab).ends_with("Shhh.")
}

test "putting them back in the middle of a walk lets it finish, and then undoes it" {
  set_time_limit(120s)
  tab = open_at_night()
  swap(tab, "Tomato Towers", "Bluebell Court")
  wait(2s)
  tab.click("Put them back")
  expect tab.is_disabled("Put them back")
  wait(8s)
  expect caption(tab).starts_with("Night.") and is_front_block_red(tab)
}

fn is_pointing(tab: BrowserTab) -> Bool { tab.count(css("#stage.pointing")) == 1 }

test "a block that walks out from under a resting pointer is no longer pointed at" {
  set_time_limit(120s)
  tab = open_at_night()
  pick(tab, "Bluebell Court")
  tab.point_at(canvas(), front_x, front_y)
  tab.pointer_down()
  tab.pointer_up()
  wait(250ms)
  expect is_pointing(tab)
  wait(2250ms)
  expect not is_pointing(tab)
}

test "however the picture changes under a resting pointer, it's a hand just if a click would pick" {
  set_time_limit(240s)
  tab = open_courtyard()
  tab.point_at(canvas(), front_x, front_y)
  tab.press_in("Skip to night", "enter")
  wait(2s)
  change = each("none", "turn", "walk")
  if change != "none" { tab.point_at(canvas(), front_x + 1.0, front_y) }
  if change == "turn" {
    for _ in 0..2 { tab.press_in(canvas(), "right") }
  } else if change == "walk" {
    for block in ["Tomato Towers", "Bluebell Court"] {
      tab.press_in(css(".roster button", showing: block), "enter")
    }
  }

  wait(2500ms)
  is_hand = is_pointing(tab)
  tab.pointer_down()
  tab.pointer_up()
  expect is_hand == caption(tab).contains("is awake")
}
