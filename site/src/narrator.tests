// The buttons below the picture.
import test_tabs { BrowserTab, becomes_true, css, wait }
import ./helpers {
  canvas, caption, diary, open_at_dawn_after, open_at_night, open_courtyard, pick, skip_to_night,
  swap, tap_sky, wake, watch,
}

with test_tabs

// Presses whatever is under the pointer by now.
fn press(tab: BrowserTab) {
  tab.pointer_down()
  tab.pointer_up()
}

test "reaching for Pause as night falls doesn't put the blocks back" {
  set_time_limit(120s)
  tab = open_at_dawn_after([("Mint Cottage", "Mustard House")])
  watch(tab, "Hat")
  tab.hover("Pause")
  wait(8s)
  press(tab)
  wait(1s)
  expect caption(tab).starts_with("Nobody heard a thing.")
}

test "a press that was on its way as the day turned leaves the new morning or night as it is" {
  set_time_limit(240s)
  (is_nightfall, lateness) = (each(false, true), each(0ms, 400ms))
  button = if is_nightfall { each(0, 1) } else { each(0, 1, 2) }
  tab = open_at_night()
  swap(tab, "Mint Cottage", "Mustard House")
  if is_nightfall {
    wake(tab)
    watch(tab, "Hat")
  } else {
    tab.click("Bring the dawn")
  }

  tab.hover(css(".narrator button:nth-child({button + 1})"))
  opening = if is_nightfall { "Nobody heard a thing." } else { "Dawn." }
  expect becomes_true(10s, () => caption(tab).starts_with(opening))
  wait(lateness)
  press(tab)
  wait(1s)
  expect caption(tab).starts_with(opening)
  expect tab.is_enabled(if is_nightfall { "Put them back" } else { "Pause" })

  // By now they've seen the new buttons.
  tab.click(css(".narrator .primary"))
  wait(250ms)
  expect not caption(tab).starts_with(opening)
}

test "on a phone, a second tap on Skip to night doesn't put the blocks back, and a later one does" {
  set_time_limit(120s)
  tab = open_at_dawn_after([("Tomato Towers", "Mint Cottage")])
  tab.resize(375, 667)
  wait(2s)
  (row, skip) = (tab.bounding_box(css(".buttons")), tab.bounding_box("Skip to night"))
  for i, delay in [0ms, 550ms, 450ms] {
    wait(delay)
    tab.finger_down(css(".buttons"), skip.x - row.x + 30.0, row.height / 2.0)
    tab.finger_up()
    is_sent_home = i == 2
    expect caption(tab).starts_with("Nobody heard a thing.") != is_sent_home
    expect tab.is_enabled("Undo") == is_sent_home
      and tab.is_enabled("Put them back") != is_sent_home
  }
}

test "a double click on Skip to night doesn't skip the night too" {
  set_time_limit(120s)
  tab = open_courtyard()
  tab.double_click("Skip to night")
  wait(1s)
  expect caption(tab).starts_with("Night.")
}

test "a second Enter on Skip to night doesn't skip the night too, and blocks can be picked at once" {
  set_time_limit(120s)
  tab = open_courtyard()
  wait(2500ms)
  tab.press_in("Skip to night", "enter")
  wait(120ms)
  tab.press("enter")
  wait(5s)
  expect caption(tab).starts_with("Night.")
  tab.press("enter")
  wait(1s)
  expect caption(tab).starts_with("Dawn.")
  tab.click("Skip to night")
  wait(200ms)
  pick(tab, "Rose Villa")
  expect caption(tab).starts_with("Rose Villa is awake.")
}

type Way = mouse | finger | key

fn press_by(tab: BrowserTab, way: Way, target: Str) {
  match way {
    :mouse => tab.click(target)
    :finger => tab.tap(target)
    :key => tab.press_in(target, "enter")
  }
}

type Turn = runs_out | skip(Way) | skip_from_pause | dawn_at_once | dawn_after_walk

// Returns just as night falls or dawn breaks.
fn turn_the_day(tab: BrowserTab, turn: Turn) {
  match turn {
    :runs_out => {
      watch(tab, "Hat")
      expect becomes_true(10s, () => tab.is_visible("Undo"))
    }
    :skip(way) => press_by(tab, way, "Skip to night")
    :skip_from_pause => {
      tab.click("Pause")
      tab.click("Skip to night")
    }
    :dawn_at_once | :dawn_after_walk => {
      skip_to_night(tab)
      if turn == :dawn_after_walk { swap(tab, "Mint Cottage", "Plum Mansions") }
      wake(tab)
    }
  }
}

test "however night falls or dawn breaks, no button takes any kind of press for just 0.6 s" {
  set_time_limit(240s)
  skips = Way.all.map(way => Turn.skip(way))
  turn = each(skips + [:skip_from_pause, :runs_out, :dawn_at_once, :dawn_after_walk])
  tab = open_courtyard()
  turn_the_day(tab, turn)

  // With a pair picked, each of the night's buttons has something to do.
  if tab.is_visible("Undo") { swap(tab, "Mustard House", "Rose Villa") }
  buttons = List.filled_by(tab.count(css(".narrator button")), i => {
    css(".narrator button:nth-child({i + 1})")
  })

  for delay in [0ms, 590ms] {
    wait(delay)
    before = (tab.screen(), tab.name_of(buttons[0]))
    for button in buttons {
      for way in Way.all {
        press_by(tab, way, button)
        expect (tab.screen(), tab.name_of(buttons[0])) == before
      }
    }
  }

  wait(20ms)
  tab.click(buttons[0])
  expect tab.is_visible("Play") or tab.is_disabled("Undo")
}

// The blocks in the order of their lots.
fn ring(tab: BrowserTab) -> Text? { tab.attribute(canvas(), "aria-label") }

// The pair has a little over four seconds left to walk.
fn ask_for_dawn_during_a_walk() -> BrowserTab {
  tab = open_at_night()
  swap(tab, "Rose Villa", "Plum Mansions")
  wait(1s)
  tab.click("Bring the dawn")
  tab
}

fn expect_dawn_just_after_four_seconds(tab: BrowserTab) {
  wait(4s)
  expect caption(tab) == "The sun is waiting for everyone to sit down."
  wait(500ms)
  expect caption(tab) == "Dawn. Everyone does exactly what they always do."
}

test "neither Escape nor a tap on the sky calls off a waiting dawn" {
  set_time_limit(120s)
  tab = ask_for_dawn_during_a_walk()
  tab.press("escape")
  tap_sky(tab)
  expect_dawn_just_after_four_seconds(tab)
}

test "the walkers and the dawn wait while the scrapbook is open" {
  set_time_limit(120s)
  tab = ask_for_dawn_during_a_walk()
  tab.click("Scrapbook: 0 of 50")
  wait(30s)
  tab.click("Close")
  expect_dawn_just_after_four_seconds(tab)
}

test "bringing the dawn lets a lone block sleep, and it's still asleep the next night" {
  set_time_limit(120s)
  tab = open_at_night()
  original = ring(tab)
  pick(tab, "Plum Mansions")
  tab.click("Bring the dawn")
  wait(1s)
  expect caption(tab).starts_with("Dawn.") and ring(tab) == original
  skip_to_night(tab)
  expect caption(tab).starts_with("Night.") and tab.count(css(".roster [aria-pressed=true]")) == 0
  expect tab.is_disabled("Undo")
}

test "Undo is on while a step stands, sends the pair back, and leaves the scrapbook alone" {
  set_time_limit(120s)
  tab = open_courtyard()
  watch(tab, "Coffee")
  expect not tab.is_visible("Undo")
  tab.click("Skip to night")
  (original, saved) = (ring(tab), tab.stored(:local, "scrapbook"))
  expect tab.is_disabled("Undo") and saved is not none
  swap(tab, "Tomato Towers", "Mint Cottage")
  wait(7s)
  expect tab.is_enabled("Undo") and ring(tab) != original
  tab.click("Undo")
  wait(7s)
  expect tab.is_disabled("Undo") and tab.is_disabled("Put them back") and ring(tab) == original
  expect tab.is_visible("Scrapbook: 1 of 50") and tab.stored(:local, "scrapbook") == saved
}

test "two quick presses of Undo take back two steps" {
  set_time_limit(120s)
  tab = open_at_night()
  swap(tab, "Mustard House", "Rose Villa")
  swap(tab, "Rose Villa", "Mint Cottage")
  tab.double_click("Undo")
  expect tab.is_disabled("Undo") and tab.is_disabled("Put them back")
}

test "Undo sends a waiting pair back to sleep, and calls off the dawn" {
  set_time_limit(120s)
  tab = open_at_night()
  swap(tab, "Tomato Towers", "Mint Cottage")
  wait(1s)
  swap(tab, "Rose Villa", "Plum Mansions")
  tab.click("Bring the dawn")
  tab.click("Undo")
  expect not becomes_true(16s, () => caption(tab).contains("Rose Villa"))
  expect caption(tab).starts_with("Nobody heard a thing.")
  wake(tab)
  for line in ["Coffee", "7:30"] { watch(tab, line) }
  wait(1s)
  expect diary(tab)[6..] == ["7:30 Gerald to Captain Stubbs better!"]
}

test "Undo takes back Put them back, but not last night's swap" {
  set_time_limit(120s)
  tab = open_at_dawn_after([("Bluebell Court", "Mint Cottage")])
  swapped = ring(tab)
  wait(1s)
  skip_to_night(tab)
  expect tab.is_disabled("Undo")
  tab.click("Put them back")
  wait(7s)
  expect ring(tab) != swapped
  tab.click("Undo")
  expect tab.is_disabled("Undo") and tab.is_enabled("Put them back")
  wake(tab)
  expect ring(tab) == swapped
}

test "a slip on Put them back while the dawn waits can still be undone" {
  set_time_limit(240s)
  tab = open_at_night()
  original = ring(tab)
  swap(tab, "Tomato Towers", "Plum Mansions")
  swap(tab, "Rose Villa", "Bluebell Court")
  expect becomes_true(10s, () => caption(tab).starts_with("Rose Villa and Bluebell Court"))
  tab.click("Bring the dawn")
  tab.click("Put them back")
  wait(30s)
  expect caption(tab).starts_with("Night.") and ring(tab) == original
  tab.click("Undo")
  expect becomes_true(30s, () => caption(tab).starts_with("Nobody heard a thing."))
  wake(tab)
  expect ring(tab) is some(order)
    and order.contains(
      "Plum Mansions, Mustard House, Bluebell Court, Rose Villa, Mint Cottage, Tomato Towers"
    )
}

test "Undo is on for a lone block, and only lets it sleep" {
  set_time_limit(120s)
  tab = open_at_night()
  has_step = each(false, true)
  if has_step { swap(tab, "Mustard House", "Bluebell Court") }
  wait(7s)
  before = (ring(tab), caption(tab))
  pick(tab, "Plum Mansions")
  tab.click("Undo")
  expect tab.count(css(".roster [aria-pressed=true]")) == 0 and tab.is_enabled("Undo") == has_step
  expect not becomes_true(2s, () => (ring(tab), caption(tab)) != before)
}
