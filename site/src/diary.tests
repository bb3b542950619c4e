// The morning's list, and how the morning runs.
import test_tabs { css, wait }
import ./helpers { caption, diary, glimpse, open_at_dawn_after, open_courtyard, wake, watch, wind }

with test_tabs

test "the first morning is an ordinary one, and then night falls by itself" {
  set_time_limit(120s)
  tab = open_courtyard()
  expect caption(tab).starts_with("An ordinary morning.")
  expect diary(tab)[0] == "7:00 Coffee from Mrs. Bellini"
  wait(44s)
  expect diary(tab) == [
    "7:00 Coffee to Mr. Grunt's cup as usual",
    "7:05 Kiss to Rollo as usual",
    "7:10 Cat to Granny Oona as usual",
    "7:15 Shave to Captain Stubbs as usual",
    "7:20 Pancake to Winston the bulldog as usual",
    "7:25 Hat to Mr. Dunn as usual",
  ]
  wait(4s)
  expect caption(tab).starts_with("Night.")
}

test "a pause holds the picture and the story" {
  set_time_limit(120s)
  tab = open_courtyard()
  tab.click("Pause")
  wait(6s)
  before = glimpse(tab)
  wait(1s)
  expect glimpse(tab) == before and caption(tab).starts_with("An ordinary morning.")
  tab.click("Play")
  wait(4s)
  expect caption(tab).ends_with("pours the coffee…")
}

test "a hidden tab doesn't miss the morning" {
  tab = open_courtyard()
  tab.hide()
  wait(2m)
  tab.show()
  wait(500ms)
  expect caption(tab).starts_with("An ordinary morning.")
}

test "an entry in the diary winds the morning to that favor, even from a pause" {
  tab = open_courtyard()
  tab.click("Pause")
  watch(tab, "Cat")
  expect caption(tab) == "The cat reports to Granny Oona's cushion for the day shift."
  expect diary(tab)[1] == "7:05 Kiss from Dolores"
}

test "a knock-on's line comes with its mishap, winds to it, and is gone once the blocks are back" {
  set_time_limit(120s)
  tab = open_at_dawn_after([("Tomato Towers", "Mint Cottage")])
  expect diary(tab).size == 6
  watch(tab, "Coffee")
  expect diary(tab)[6..] == ["7:30 Gerald from his bowl"]
  wind(tab, "7:30")
  wait(3750ms)
  expect diary(tab)[6..] == ["7:30 Gerald from his bowl"]
  wait(250ms)
  expect diary(tab)[6..] == ["7:30 Gerald to Captain Stubbs better!"]
  wait(8250ms)
  expect caption(tab) == "4 mishaps, and nobody will admit to a thing. It all led to 1 knock-on."
  wait(1s)
  tab.click("Put them back")
  wake(tab)
  watch(tab, "Coffee")
  wind(tab, "7:25")
  wait(10_750ms)
  expect diary(tab).size == 6 and caption(tab).ends_with("if anything moved.")
  wait(250ms)
  expect caption(tab).starts_with("Night.")
}

test "a knock-on keeps its own time when the one before it isn't listed yet" {
  set_time_limit(120s)
  tab = open_at_dawn_after([("Rose Villa", "Mint Cottage")])
  watch(tab, "Pancake")
  expect diary(tab)[6..] == ["7:35 Waltz from the gramophone"]
  wait(22s)
  expect diary(tab)[6..]
    == ["7:30 Bubble to Gerald the goldfish oops!", "7:35 Waltz to Mr. Finch better!"]
}
