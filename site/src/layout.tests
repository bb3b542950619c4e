// How the page fits each screen. The scrapbook's dialog is measured in album.tests.
import test_tabs { BrowserTab, css, wait }
import ./helpers {
  canvas, caption, diary, expect_in_sight, open_at_dawn_after, open_at_night, swap, watch, wind,
}

with test_tabs

test "on a phone, nothing spills sideways, and the picture stays in sight of the list" {
  set_time_limit(120s)
  tab = open_at_night()
  tab.resize(360, 700)
  swap(tab, "Mint Cottage", "Plum Mansions")
  expect tab.bounding_box(canvas()).y >= 0.0
  expect not tab.overflows_horizontally(css("html"))
  tab.click("Scrapbook: 0 of 50")
  expect not tab.overflows_horizontally(css("dialog, [role=tablist]"))
}

// Scrolls the page as a thumb would, until a line of the list is just below the buttons.
fn scroll_to(tab: BrowserTab, line: Str) {
  // The buttons move too until the title has gone, so it can take a second try.
  for _ in 0..2 {
    buttons = tab.bounding_box(css(".buttons"))
    tab.scroll_by(css("#caption"), 0, tab.bounding_box(line).y - buttons.y - buttons.height - 10.0)
    wait(250ms)
  }
}

fn expect_theater_in_sight(tab: BrowserTab, height: Int) {
  expect_in_sight(tab, height, [canvas(), css("#caption"), css(".buttons")])
}

fn expect_room_for_lines(tab: BrowserTab, height: Int, count: Int) {
  lines = List.filled_by(tab.count(css(".tiles li")), i => css(".tiles li:nth-child({i + 1})"))
  for i in 0..=lines.size - count {
    scroll_to(tab, lines[i])
    expect_in_sight(tab, height, lines[i..i + count])
    expect_theater_in_sight(tab, height)
  }
}

test "an upright phone keeps the picture, the caption and Undo in sight of the night's list" {
  set_time_limit(240s)

  // The second is what's left of the first between a browser's own bars.
  height = each(667, 553)
  tab = open_at_night()
  tab.resize(375, height)
  expect_room_for_lines(tab, height, 2)

  plum = css(".roster button", showing: "Plum Mansions")
  scroll_to(tab, plum)
  tab.click(plum)
  expect caption(tab).starts_with("Plum Mansions is awake.")
  expect_theater_in_sight(tab, height)
  list = tab.bounding_box(css(".roster"))
  tab.click("Undo")
  expect caption(tab).starts_with("Night.") and tab.bounding_box(css(".roster")) == list

  // The keyboard doesn't lose a line behind them either.
  tab.focus(plum)
  for _ in 0..5 {
    tab.press("shift+tab")
    expect_in_sight(tab, height, [css(".roster li:focus-within")])
  }
}

test "an upright phone shows the joke when the 7:45 line is pressed" {
  set_time_limit(240s)
  tab = open_at_dawn_after([("Tomato Towers", "Plum Mansions"), ("Rose Villa", "Bluebell Court")])
  tab.resize(375, 667)
  for line in ["7:00", "7:10", "7:15", "7:25"] { watch(tab, line) }
  scroll_to(tab, css(".diary button", showing: "7:45"))
  watch(tab, "7:45")
  wait(1s)
  expect caption(tab).contains("Granny Oona")
  expect_theater_in_sight(tab, 667)
}

test "on an upright phone, even the longest caption leaves room for two lines" {
  set_time_limit(240s)
  tab = open_at_dawn_after([("Tomato Towers", "Rose Villa")])
  tab.resize(375, 667)
  watch(tab, "Hat")
  tab.click("Pause")
  expect_room_for_lines(tab, 667, 2)
  expect caption(tab).starts_with("The Great Zucchini")
}

test "the shortest upright phones have room for one line, and for two from 510 px" {
  set_time_limit(240s)
  tab = open_at_dawn_after([("Tomato Towers", "Rose Villa")])
  watch(tab, "Hat")
  expect caption(tab).starts_with("The Great Zucchini")
  tab.click(each("Pause", "Skip to night"))
  for (height, count) in [(454, 1), (510, 2)] {
    tab.resize(320, height)
    expect_room_for_lines(tab, height, count)
  }
}

test "on any phone, the longest caption doesn't push the buttons into the list" {
  set_time_limit(120s)
  tab = open_at_dawn_after([("Tomato Towers", "Rose Villa")])
  watch(tab, "Hat")
  expect caption(tab).starts_with("The Great Zucchini")
  for width in [390, 360, 320, 280] {
    tab.resize(width, 650)
    expect not tab.bounding_box(css(".buttons")).overlaps(tab.bounding_box(css("aside")))
  }
}

test "a phone on its side shows a tall picture, the longest caption and its buttons at once" {
  set_time_limit(120s)
  tab = open_at_dawn_after([("Tomato Towers", "Rose Villa")])
  watch(tab, "Hat")
  expect caption(tab).starts_with("The Great Zucchini")
  if each(false, true) { tab.click("Skip to night") }
  for (width, height) in [(568, 320), (667, 375), (932, 400), (800, 370)] {
    tab.resize(width, height)
    picture = tab.bounding_box(canvas())
    expect picture.height > F64(height - 30) and picture.width > F64(width) * 0.48
    for box in tab.bounding_boxes(css("#caption, .narrator button")) {
      expect box.y >= 0.0 and box.y + box.height <= F64(height) and not box.overlaps(picture)
      expect box.x + box.width <= F64(width - 6)
    }

    expect not tab.overflows_horizontally(css("html"))
  }

  // Reaching the end of the list moves nothing else.
  before = tab.bounding_boxes(css("#stage, .buttons"))
  tab.click("Sound")
  expect tab.bounding_boxes(css("#stage, .buttons")) == before
}

test "the night's three buttons show side by side without scrolling" {
  set_time_limit(120s)
  tab = open_at_night()
  expect tab.texts(css(".narrator button")) == ["Undo", "Put them back", "Bring the dawn"]

  // A button tilts while the pointer is on it.
  tab.hover(canvas())
  wait(500ms)
  desks = [(1280, 800), (1090, 700), (900, 700)]
  for (width, height) in desks[..] + [(800, 370), (568, 320), (375, 667), (320, 568), (280, 650)] {
    tab.resize(width, height)
    expect tab.bounding_box(css("#caption")).height <= tab.bounding_box(css(".narrator")).height
    boxes = tab.bounding_boxes(css(".narrator button"))
    for box in boxes {
      expect box.y == boxes[0].y and box.y + box.height <= F64(height)
      expect box.width >= 44.0 and box.x + box.width <= F64(width - 6)
    }

    expect not tab.overflows_horizontally(css("html, .narrator button"))
  }
}

test "all ten lines of the busiest morning can be read and pressed, on a desk or a phone" {
  set_time_limit(240s)
  tab = open_at_dawn_after([("Tomato Towers", "Plum Mansions"), ("Rose Villa", "Bluebell Court")])
  for line in ["7:00", "7:10", "7:15", "7:25"] { watch(tab, line) }
  wait(32s)
  expect diary(tab)[6..] == [
    "7:30 Gerald to Mr. Grunt's cup oops!",
    "7:35 Flung cat to Mr. Dunn oops!",
    "7:40 Bubble to Captain Stubbs oops!",
    "7:45 Sooty hat to Granny Oona oops!",
  ]

  tab.resize(1280, 800)
  (list, last) = (tab.bounding_box(css(".diary")), tab.bounding_boxes(css(".diary button"))[9])
  expect last.y + last.height <= list.y + list.height <= 800.0
  for (width, height) in [(1280, 800), (360, 700), (800, 370)] {
    tab.resize(width, height)
    for line in diary(tab) {
      wind(tab, line[..4])
      expect tab.texts(css(".diary .lit")) == [line]
    }

    expect not tab.overflows_horizontally(css("html, .diary button"))
  }
}
