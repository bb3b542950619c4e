import test_tabs { BrowserTab, css, wait }
import ./helpers {
  canvas, caption, expect_in_sight, glimpse, open_courtyard, open_at_dawn_after, open_at_night,
  swap, wake, watch,
}

with test_tabs

test "a night and a morning play through with the sound on" {
  set_time_limit(120s)
  tab = open_at_night()
  expect tab.attribute("Sound", "aria-pressed") == "false"
  tab.click("Sound")
  expect tab.attribute("Sound", "aria-pressed") == "true"
  swap(tab, "Mint Cottage", "Rose Villa")
  wake(tab)
  watch(tab, "Shave")
  expect caption(tab).starts_with("Figaro soaps the trombone.")
  watch(tab, "Bubble")
  wait(1s)
  expect caption(tab).starts_with("The bubble bursts in Gerald's bowl.")
}

test "the sound can be turned off in the middle of a tune, and on again" {
  set_time_limit(120s)
  tab = open_courtyard()
  for is_on in [true, false, true, false] {
    tab.click("Sound")
    expect tab.attribute("Sound", "aria-pressed") == "{is_on}"
    watch(tab, "Coffee")
  }
}

test "on a phone, nothing spills sideways, and the picture stays in sight of the list" {
  set_time_limit(120s)
  tab = open_at_night()
  tab.resize(360, 700)
  swap(tab, "Mint Cottage", "Plum Mansions")
  expect tab.bounding_box(canvas()).y >= 0.0
  expect not tab.overflows_horizontally(css("html"))
  tab.click("Scrapbook: 0 of 50")
  expect not tab.overflows_horizontally(css("dialog, [role=tablist]"))
}

// Scrolls the page as a thumb would, until a line of the list is just below the buttons.
fn scroll_to(tab: BrowserTab, line: Str) {
  // The buttons move too until the title has gone, so it can take a second try.
  for _ in 0..2 {
    buttons = tab.bounding_box(css(".buttons"))
    tab.scroll_by(css("#caption"), 0, tab.bounding_box(line).y - buttons.y - buttons.height - 10.0)
    wait(250ms)
  }
}

fn expect_theater_in_sight(tab: BrowserTab, height: Int) {
  expect_in_sight(tab, height, [canvas(), css("#caption"), css(".buttons")])
}

fn expect_room_for_lines(tab: BrowserTab, height: Int, count: Int) {
  lines = List.filled_by(tab.count(css(".tiles li")), i => css(".tiles li:nth-child({i + 1})"))
  for i in 0..=lines.size - count {
    scroll_to(tab, lines[i])
    expect_in_sight(tab, height, lines[i..i + count])
    expect_theater_in_sight(tab, height)
  }
}

test "an upright phone keeps the picture, the caption and Undo in sight of the night's list" {
  set_time_limit(240s)

  // The second is what's left of the first between a browser's own bars.
  height = each(667, 553)
  tab = open_at_night()
  tab.resize(375, height)
  expect_room_for_lines(tab, height, 2)

  plum = css(".roster button", showing: "Plum Mansions")
  scroll_to(tab, plum)
  tab.click(plum)
  expect caption(tab).starts_with("Plum Mansions is awake.")
  expect_theater_in_sight(tab, height)
  list = tab.bounding_box(css(".roster"))
  tab.click("Undo")
  expect caption(tab).starts_with("Night.") and tab.bounding_box(css(".roster")) == list

  // The keyboard doesn't lose a line behind them either.
  tab.focus(plum)
  for _ in 0..5 {
    tab.press("shift+tab")
    expect_in_sight(tab, height, [css(".roster li:focus-within")])
  }
}

test "an upright phone shows the joke when the 7:45 line is pressed" {
  set_time_limit(240s)
  tab = open_at_dawn_after([("Tomato Towers", "Plum Mansions"), ("Rose Villa", "Bluebell Court")])
  tab.resize(375, 667)
  for line in ["7:00", "7:10", "7:15", "7:25"] { watch(tab, line) }
  scroll_to(tab, css(".diary button", showing: "7:45"))
  watch(tab, "7:45")
  wait(1s)
  expect caption(tab).contains("Granny Oona")
  expect_theater_in_sight(tab, 667)
}

test "on an upright phone, even the longest caption leaves room for two lines" {
  set_time_limit(240s)
  tab = open_at_dawn_after([("Tomato Towers", "Rose Villa")])
  tab.resize(375, 667)
  watch(tab, "Hat")
  tab.click("Pause")
  expect_room_for_lines(tab, 667, 2)
  expect caption(tab).starts_with("The Great Zucchini")
}

test "the shortest upright phones have room for one line, and for two from 510 px" {
  set_time_limit(240s)
  tab = open_at_dawn_after([("Tomato Towers", "Rose Villa")])
  watch(tab, "Hat")
  expect caption(tab).starts_with("The Great Zucchini")
  tab.click(each("Pause", "Skip to night"))
  for (height, count) in [(454, 1), (510, 2)] {
    tab.resize(320, height)
    expect_room_for_lines(tab, height, count)
  }
}

test "with less motion, a morning that's put back is the first one again, pixel for pixel" {
  set_time_limit(120s)
  tab = open_courtyard()
  tab.set_reduced_motion(true)
  watch(tab, "Kiss")
  first = glimpse(tab)

  helpers.skip_to_night(tab)
  swap(tab, "Mustard House", "Mint Cottage")
  wake(tab)
  watch(tab, "Kiss")
  expect glimpse(tab) != first

  helpers.skip_to_night(tab)
  swap(tab, "Mint Cottage", "Mustard House")
  wake(tab)
  watch(tab, "Kiss")
  expect glimpse(tab) == first
}

test "the page survives someone who presses everything" {
  set_time_limit(120s)
  open_courtyard().run_random_steps(60)
}
