import test_tabs { css, open_blank_tab, wait }
import ./helpers { caption, open_at_night, open_courtyard, swap, wake, watch }

with test_tabs

test "the scrapbook keeps each story once, with its picture, and outlasts a reload" {
  set_time_limit(120s)
  tab = open_courtyard()
  expect tab.is_visible("Scrapbook: 0 of 30")
  for favor in ["Coffee", "Hat", "Coffee"] { watch(tab, favor) }
  tab.reload()
  tab.click("Scrapbook: 2 of 30")
  expect tab.texts(css("[role=tab]"))
    == ["Coffee 1/5", "Kiss 0/5", "Cat 0/5", "Shave 0/5", "Pancake 0/5", "Hat 1/5"]
  expect tab.name_of(css(".album canvas")) == "The coffee reaches Mr. Grunt's cup"
  expect tab.texts(css(".clue"))[0]
    == "Try Rose Villa at the end of the coffee arrow from Tomato Towers."
  tab.click("Hat 1/5")
  wait(500ms)
  expect tab.name_of(css(".album canvas")) == "The hat reaches Mr. Dunn"
  expect tab.color_at(css(".album canvas"), 100, 100).a == 255
}

test "the morning waits while the scrapbook is open" {
  set_time_limit(120s)
  tab = open_courtyard()
  tab.click("Scrapbook: 0 of 30")
  wait(7s)
  tab.press("escape")
  expect caption(tab).starts_with("An ordinary morning.")
  wait(7s)
  expect tab.is_visible("Scrapbook: 1 of 30")
}

test "following the hint gives two people a better morning, and brings the next hint" {
  set_time_limit(120s)
  tab = open_at_night()
  expect tab.texts(css(".hint")) == ["Nurse Ada comes home to an empty mug."]
  swap(tab, "Bluebell Court", "Mustard House")
  wake(tab)
  watch(tab, "Coffee")
  expect helpers.diary(tab)[0] == "7:00 Coffee to Nurse Ada better!"
  expect tab.texts(css(".hint")) == ["Mr. Finch holds out an empty plate."]
}

test "two tabs that play at once fill the same scrapbook" {
  set_time_limit(120s)
  (one, other) = (open_courtyard(), open_courtyard())
  one.click(css(".diary button", showing: "Cat"))
  wait(250ms)
  watch(other, "Hat")
  expect one.is_visible("Scrapbook: 2 of 30") and other.is_visible("Scrapbook: 2 of 30")
}

test "a saved story that could never have happened doesn't stop the page" {
  set_time_limit(120s)
  tab = open_blank_tab()
  tab.store(:local, "scrapbook", `{"kept":[{"favor":"coffee","block":"tomato"}]}`)
  tab.visit("/")
  tab.click("Scrapbook: 0 of 30")
  expect tab.count(css(".clue")) == 5
}
