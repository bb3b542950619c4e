// The night's list, and picking blocks from it.
import test_tabs { css, wait }
import ./helpers { caption, diary, open_at_night, pick, skip_to_night, swap, tap_sky, wake, watch }

with test_tabs

// This is the example in README.md.
test "a swap sends the coffee into the trombone, and putting it back sends it to the cup" {
  set_time_limit(120s)
  tab = open_at_night()
  expect tab.is_disabled("Put them back")
  swap(tab, "Mustard House", "Rose Villa")
  wake(tab)
  watch(tab, "Coffee")
  expect diary(tab)[0] == "7:00 Coffee to Otis's trombone oops!"
  expect caption(tab) == "The coffee goes into the trombone. Otis plays a B flat, with two sugars."

  skip_to_night(tab)
  tab.click("Put them back")
  wake(tab)
  watch(tab, "Coffee")
  expect diary(tab)[0] == "7:00 Coffee to Mr. Grunt's cup as usual"
}

test "a second click, Escape or a tap on the sky lets a block go back to sleep" {
  set_time_limit(120s)
  tab = open_at_night()
  pick(tab, "Rose Villa")
  expect tab.count(css(".roster [aria-pressed=true]")) == 1
  match each(0..3) {
    0 => pick(tab, "Rose Villa")
    1 => tab.press("escape")
    else => tap_sky(tab)
  }

  expect tab.count(css(".roster [aria-pressed=true]")) == 0 and caption(tab).starts_with("Night.")
}

test "a pair that's picked during a walk waits its turn, and so does the dawn" {
  set_time_limit(120s)
  tab = open_at_night()
  swap(tab, "Mustard House", "Mint Cottage")
  swap(tab, "Tomato Towers", "Plum Mansions")
  expect caption(tab) == "Mustard House and Mint Cottage are changing places. Shhh."
  wait(3s)
  expect caption(tab) == "Tomato Towers and Plum Mansions are changing places. Shhh."
  wake(tab)
  watch(tab, "Kiss")
  watch(tab, "Coffee")
  expect diary(tab)[..2]
    == ["7:00 Coffee to Gerald the goldfish oops!", "7:05 Kiss to Winston the bulldog oops!"]
}

test "the list says what each block sends, and who's there to be reached" {
  set_time_limit(120s)
  tab = open_at_night()
  expect tab.texts(css(".roster button"))[1..3] == [
    "Mustard House Mr. Grunt's cup, Rollo, a chimney",
    "Rose Villa Sends the kiss left, the cat right. Otis's trombone, a gramophone, the Great Zucchini",
  ]
}
