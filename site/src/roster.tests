import test_tabs { BrowserTab, css, wait }
import ./helpers { canvas, caption, diary, open_at_night, pick, swap, wake, watch }

with test_tabs

// At night, the nearest block stands just left of the middle of the picture.
const front_x = 400.0
const front_y = 548.0

fn is_front_block_red(tab: BrowserTab) -> Bool {
  wall = List.filled_by(9, i => tab.color_at(canvas(), front_x, front_y - 9.0 * F64(i)))
  wall.sum(it => it.r) > wall.sum(it => it.b)
}

fn tap_front(tab: BrowserTab) {
  tab.finger_down(canvas(), front_x, front_y)
  tab.finger_up()
}

// The finger rests before it lifts, so that the courtyard doesn't coast.
fn drag_by(tab: BrowserTab, pixels: F64) {
  tab.finger_down(canvas(), 100, 100)
  tab.finger_move(canvas(), 100.0 + pixels, 100)
  wait(1s)
  tab.finger_up()
}

test "a swap sends the coffee into the trombone, and putting it back sends it to the cup" {
  set_time_limit(120s)
  tab = open_at_night()
  expect tab.is_disabled("Put them back")
  swap(tab, "Mustard House", "Rose Villa")
  wake(tab)
  watch(tab, "Coffee")
  expect diary(tab)[0] == "7:00 Coffee to Otis's trombone oops!"

  helpers.skip_to_night(tab)
  tab.click("Put them back")
  wake(tab)
  watch(tab, "Coffee")
  expect diary(tab)[0] == "7:00 Coffee to Mr. Grunt's cup as usual"
}

test "a tap picks the block that's drawn there, before and after a swap" {
  set_time_limit(120s)
  tab = open_at_night()
  expect is_front_block_red(tab)
  tap_front(tab)
  expect caption(tab).starts_with("Tomato Towers is awake.")
  pick(tab, "Bluebell Court")
  wait(6s)
  expect not is_front_block_red(tab)
  tap_front(tab)
  expect caption(tab).starts_with("Bluebell Court is awake.")
}

test "neither a drag nor an interrupted touch picks a block" {
  set_time_limit(120s)
  tab = open_at_night()
  tab.finger_down(canvas(), front_x, front_y)
  tab.cancel_touch()
  tab.finger_down(canvas(), front_x, front_y)
  tab.finger_move(canvas(), front_x + 30.0, front_y)
  tab.finger_up()
  expect caption(tab).starts_with("Night.")
}

test "a second click, Escape or a tap on the sky lets a block go back to sleep" {
  set_time_limit(120s)
  tab = open_at_night()
  pick(tab, "Rose Villa")
  expect tab.count(css(".roster [aria-pressed=true]")) == 1
  match each(0..3) {
    0 => pick(tab, "Rose Villa")
    1 => tab.press("escape")
    else => {
      tab.finger_down(canvas(), 30, 30)
      tab.finger_up()
    }
  }

  expect tab.count(css(".roster [aria-pressed=true]")) == 0 and caption(tab).starts_with("Night.")
}

test "a pair that's picked during a walk waits its turn, and so does the dawn" {
  set_time_limit(120s)
  tab = open_at_night()
  swap(tab, "Mustard House", "Mint Cottage")
  swap(tab, "Tomato Towers", "Plum Mansions")
  expect caption(tab) == "Mustard House and Mint Cottage are changing places. Shhh."
  wait(3s)
  expect caption(tab) == "Tomato Towers and Plum Mansions are changing places. Shhh."
  wake(tab)
  watch(tab, "Kiss")
  watch(tab, "Coffee")
  expect diary(tab)[..2]
    == ["7:00 Coffee to Gerald the goldfish oops!", "7:05 Kiss to Winston the bulldog oops!"]
}

test "a double click on Skip to night doesn't skip the night too" {
  set_time_limit(120s)
  tab = helpers.open_courtyard()
  tab.double_click("Skip to night")
  wait(1s)
  expect caption(tab).starts_with("Night.")
}

test "dragging the courtyard half way round brings the opposite block to the front" {
  set_time_limit(120s)
  tab = open_at_night()
  drag_by(tab, 524)
  tap_front(tab)
  expect caption(tab).starts_with("Bluebell Court is awake.")
}

test "putting them back in the middle of a walk lets it finish, and then undoes it" {
  set_time_limit(120s)
  tab = open_at_night()
  swap(tab, "Tomato Towers", "Bluebell Court")
  wait(2s)
  tab.click("Put them back")
  expect tab.is_disabled("Put them back")
  wait(8s)
  expect caption(tab).starts_with("Night.") and is_front_block_red(tab)
}

test "the list says what each block sends, and who's there to be reached" {
  set_time_limit(120s)
  tab = open_at_night()
  expect tab.texts(css(".roster button"))[1..3] == [
    "Mustard House Mr. Grunt's cup, Rollo, a chimney",
    "Rose Villa Sends the kiss left, the cat right. Otis's trombone, a gramophone, the Great Zucchini",
  ]
}

test "dragging to the right brings round the block from the left" {
  set_time_limit(120s)
  tab = open_at_night()
  drag_by(tab, 175)
  tap_front(tab)
  expect caption(tab).starts_with("Plum Mansions is awake.")
}

test "a block that's out walking has left its lot empty" {
  set_time_limit(120s)
  tab = open_at_night()
  swap(tab, "Tomato Towers", "Bluebell Court")
  wait(2500ms)
  tap_front(tab)
  expect caption(tab).ends_with("Shhh.")
}

fn is_pointing(tab: BrowserTab) -> Bool { tab.count(css("#stage.pointing")) == 1 }

test "a block that walks out from under a resting pointer is no longer pointed at" {
  set_time_limit(120s)
  tab = open_at_night()
  pick(tab, "Bluebell Court")
  tab.point_at(canvas(), front_x, front_y)
  tab.pointer_down()
  tab.pointer_up()
  wait(250ms)
  expect is_pointing(tab)
  wait(2250ms)
  expect not is_pointing(tab)
}

test "however the picture changes under a resting pointer, it's a hand just if a click would pick" {
  set_time_limit(240s)
  tab = helpers.open_courtyard()
  tab.point_at(canvas(), front_x, front_y)
  tab.press_in("Skip to night", "enter")
  wait(2s)
  change = each("none", "turn", "walk")
  if change != "none" { tab.point_at(canvas(), front_x + 1.0, front_y) }
  if change == "turn" {
    for _ in 0..2 { tab.press_in(canvas(), "right") }
  } else if change == "walk" {
    for block in ["Tomato Towers", "Bluebell Court"] {
      tab.press_in(css(".roster button", showing: block), "enter")
    }
  }

  wait(2500ms)
  is_hand = is_pointing(tab)
  tab.pointer_down()
  tab.pointer_up()
  expect is_hand == caption(tab).contains("is awake")
}
