import test_tabs { BrowserTab, becomes_true, css, wait }
import ./helpers { caption, open_at_night, swap, wake, watch }

with test_tabs

// Presses whatever is under the pointer by now.
fn press(tab: BrowserTab) {
  tab.pointer_down()
  tab.pointer_up()
}

test "reaching for Pause as night falls doesn't put the blocks back" {
  set_time_limit(120s)
  tab = open_at_night()
  swap(tab, "Mint Cottage", "Mustard House")
  wake(tab)
  watch(tab, "Hat")
  tab.hover("Pause")
  wait(8s)
  press(tab)
  wait(1s)
  expect caption(tab).starts_with("Nobody heard a thing.")
}

test "a press that was on its way as the day turned leaves the new morning or night as it is" {
  set_time_limit(240s)
  (is_nightfall, button, lateness) = (each(false, true), each(0, 1), each(0ms, 400ms))
  tab = open_at_night()
  swap(tab, "Mint Cottage", "Mustard House")
  if is_nightfall {
    wake(tab)
    watch(tab, "Hat")
  } else {
    tab.click("Bring the dawn")
  }

  tab.hover(css(".narrator button:nth-child({button + 1})"))
  opening = if is_nightfall { "Nobody heard a thing." } else { "Dawn." }
  expect becomes_true(10s, () => caption(tab).starts_with(opening))
  wait(lateness)
  press(tab)
  wait(1s)
  expect caption(tab).starts_with(opening)
  expect tab.is_enabled(if is_nightfall { "Put them back" } else { "Pause" })

  // By now they've seen the new buttons.
  tab.click(css(".narrator .primary"))
  wait(250ms)
  expect not caption(tab).starts_with(opening)
}

test "on any phone, the longest caption doesn't push the buttons into the list" {
  set_time_limit(120s)
  tab = open_at_night()
  swap(tab, "Tomato Towers", "Rose Villa")
  wake(tab)
  watch(tab, "Hat")
  expect caption(tab).starts_with("The Great Zucchini")
  for width in [390, 360, 320, 280] {
    tab.resize(width, 650)
    expect not tab.bounding_box(css(".buttons")).overlaps(tab.bounding_box(css("aside")))
  }
}

test "a phone on its side shows a tall picture, the longest caption and its buttons at once" {
  set_time_limit(120s)
  tab = helpers.open_at_dawn_after([("Tomato Towers", "Rose Villa")])
  watch(tab, "Hat")
  expect caption(tab).starts_with("The Great Zucchini")
  if each(false, true) { tab.click("Skip to night") }
  for (width, height) in [(568, 320), (667, 375), (932, 400), (800, 370)] {
    tab.resize(width, height)
    picture = tab.bounding_box(helpers.canvas())
    expect picture.height > F64(height - 30) and picture.width > F64(width) * 0.48
    for box in tab.bounding_boxes(css("#caption, .narrator button")) {
      expect box.y >= 0.0 and box.y + box.height <= F64(height) and not box.overlaps(picture)
      expect box.x + box.width <= F64(width - 6)
    }

    expect not tab.overflows_horizontally(css("html"))
  }

  // Reaching the end of the list moves nothing else.
  before = tab.bounding_boxes(css("#stage, .buttons"))
  tab.click("Sound")
  expect tab.bounding_boxes(css("#stage, .buttons")) == before
}
