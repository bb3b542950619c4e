import test_tabs { wait }
import ./helpers { caption, diary, glimpse, open_courtyard, watch }

with test_tabs

test "the first morning is an ordinary one, and then night falls by itself" {
  set_time_limit(120s)
  tab = open_courtyard()
  expect caption(tab).starts_with("An ordinary morning.")
  expect diary(tab)[0] == "7:00 Coffee from Mrs. Bellini"
  wait(44s)
  expect diary(tab) == [
    "7:00 Coffee to Mr. Grunt's cup as usual",
    "7:05 Kiss to Rollo as usual",
    "7:10 Cat to Granny Oona as usual",
    "7:15 Shave to Captain Stubbs as usual",
    "7:20 Pancake to Winston the bulldog as usual",
    "7:25 Hat to Mr. Dunn as usual",
  ]
  wait(4s)
  expect caption(tab).starts_with("Night.")
}

test "a pause holds the picture and the story" {
  set_time_limit(120s)
  tab = open_courtyard()
  tab.click("Pause")
  wait(6s)
  before = glimpse(tab)
  wait(1s)
  expect glimpse(tab) == before and caption(tab).starts_with("An ordinary morning.")
  tab.click("Play")
  wait(4s)
  expect caption(tab).ends_with("pours the coffee…")
}

test "a hidden tab doesn't miss the morning" {
  tab = open_courtyard()
  tab.hide()
  wait(2m)
  tab.show()
  wait(500ms)
  expect caption(tab).starts_with("An ordinary morning.")
}

test "an entry in the diary winds the morning to that favor, even from a pause" {
  tab = open_courtyard()
  tab.click("Pause")
  watch(tab, "Cat")
  expect caption(tab) == "The cat reports to Granny Oona's cushion for the day shift."
  expect diary(tab)[1] == "7:05 Kiss from Dolores"
}
