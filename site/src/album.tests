// The scrapbook's pages, clues and hints.
import json
import test_tabs { BrowserTab, css, wait }
import ./helpers {
  caption, expect_in_sight, open_at_dawn_after, open_at_night, open_courtyard, open_with_saved,
  skip_to_night, swap, wake, watch, wind,
}
import ./rules/cast { Favor }
import ./rules/knock_ons { all_flights }
import ./rules/scrapbook { Scrapbook }

with test_tabs

test "the scrapbook keeps each story once, with its picture, and outlasts a reload" {
  set_time_limit(120s)
  tab = open_courtyard()
  expect tab.is_visible("Scrapbook: 0 of 50")
  for favor in ["Coffee", "Hat", "Coffee"] { watch(tab, favor) }
  tab.reload()
  tab.click("Scrapbook: 2 of 50")
  expect tab.texts(css("[role=tab]")) == [
    "Coffee 1/5", "Kiss 0/5", "Cat 0/5", "Shave 0/5", "Pancake 0/5", "Hat 1/5", "Knock-ons 0/20",
  ]
  expect tab.name_of(css(".album canvas")) == "The coffee reaches Mr. Grunt's cup"
  expect tab.texts(css(".clue"))[0]
    == "Try Rose Villa at the end of the coffee arrow from Tomato Towers."
  tab.click("Hat 1/5")
  wait(500ms)
  expect tab.name_of(css(".album canvas")) == "The hat reaches Mr. Dunn"
  expect tab.color_at(css(".album canvas"), 100, 100).a == 255
}

test "the morning waits while the scrapbook is open" {
  set_time_limit(120s)
  tab = open_courtyard()
  tab.click("Scrapbook: 0 of 50")
  wait(7s)
  tab.press("escape")
  expect caption(tab).starts_with("An ordinary morning.")
  wait(7s)
  expect tab.is_visible("Scrapbook: 1 of 50")
}

test "following the hint gives two people a better morning, and brings the next hint" {
  set_time_limit(120s)
  tab = open_at_night()
  expect tab.texts(css(".hint")) == ["Nurse Ada comes home to an empty mug."]
  swap(tab, "Bluebell Court", "Mustard House")
  wake(tab)
  watch(tab, "Coffee")
  expect helpers.diary(tab)[0] == "7:00 Coffee to Nurse Ada better!"
  expect tab.texts(css(".hint")) == ["Mr. Finch holds out an empty plate."]
}

test "the hints pass over a match that's already kept, and end once all three are made" {
  set_time_limit(120s)
  tab = open_with_saved(`{"kept":[{"favor":"pancake","block":"bluebell"}]}`)
  skip_to_night(tab)
  swap(tab, "Tomato Towers", "Rose Villa")
  wake(tab)
  wait(5s)
  expect tab.texts(css(".hint")) == ["Nurse Ada comes home to an empty mug."]
  wait(2s)
  expect tab.texts(css(".hint")) == ["The Great Zucchini has nowhere to keep his rabbit."]
  wait(32s)
  expect tab.texts(css(".hint")) == ["You've made three matches. Can one morning hold them all?"]
  wait(5s)
  expect caption(tab) == "2 mishaps, but 4 lonely people had a better morning."
  expect tab.is_visible("Scrapbook: 7 of 50")
}

test "a scrapbook from before knock-ons opens, and has clues only for the mishap that it holds" {
  set_time_limit(120s)
  tab = open_with_saved(`{"kept":[{"favor":"coffee","block":"plum"}]}`)
  tab.click("Scrapbook: 1 of 50")
  tab.click("Knock-ons 0/20")
  clues = tab.texts(css(".clue"))
  expect clues[..4] == ["Mr. Grunt's cup", "Otis's trombone", "Nurse Ada", "Captain Stubbs"].map(
    name => "Send the coffee to Gerald the goldfish, with {name} next in line."
  )
  expect clues.size == 20
  expect clues[4..].all(clue => clue == "One thing leads to another. But which thing?")
}

test "a knock-on is kept without its mishap, or the favor to the same receiver" {
  set_time_limit(120s)
  tab = open_at_dawn_after([("Tomato Towers", "Mint Cottage"), ("Rose Villa", "Plum Mansions")])
  wind(tab, "7:25")
  wait(10_500ms)
  tab.reload()
  tab.click("Scrapbook: 2 of 50")
  expect tab.is_visible("Cat 0/5") and tab.is_visible("Hat 1/5")
  tab.click("Knock-ons 1/20")
  expect tab.name_of(css(".album canvas")) == "The flung cat reaches a chimney"
  expect tab.texts(css(".clue")).count(clue => clue.starts_with("One thing leads")) == 19
}

test "a knock-on that night cuts short isn't kept, and comes again the next morning" {
  set_time_limit(120s)
  tab = open_at_dawn_after([("Tomato Towers", "Mint Cottage")])
  wind(tab, "7:25")
  wait(9s)
  tab.click("Skip to night")
  wait(2s)
  wake(tab)
  wind(tab, "7:25")
  wait(10_250ms)
  expect tab.is_visible("Scrapbook: 1 of 50")
  wait(250ms)
  expect tab.is_visible("Scrapbook: 2 of 50")
}

fn open_full_scrapbook() -> BrowserTab {
  kept = Favor.all.flat_map(it => it.possible_deliveries())
  open_with_saved(json.encode(Scrapbook { kept, knock_ons: all_flights() }))
}

// Scrolls the open page by a share of its list's height.
fn scroll_album(tab: BrowserTab, share: F64) {
  tab.scroll_by(css(".album"), 0, share * tab.bounding_box(css(".album ul")).height)
}

fn expect_last_story_whole(tab: BrowserTab, height: Int) {
  // The picture is tilted, so it reaches a little higher than its story's own box.
  picture = tab.bounding_box(css(".album li:last-child > :first-child"))
  bar = tab.bounding_box(css(".album header"))
  expect picture.y >= bar.y + bar.height
  expect_in_sight(tab, height, [css(".album li:last-child")])
}

test "Close is in sight in the middle of the knock-ons, and with the last story at their end" {
  set_time_limit(240s)
  (width, height) = each((375, 667), (800, 370), (1280, 800))
  tab = open_full_scrapbook()
  tab.resize(width, height)
  for share in [0.5, 2.0] {
    tab.click("Scrapbook: 50 of 50")
    tab.click("Knock-ons 20/20")
    scroll_album(tab, share)
    expect tab.bounding_box(css("[role=tablist]")).y < 0.0
    expect_in_sight(tab, height, ["Close"])
    if share > 1.0 { expect_last_story_whole(tab, height) }
    tab.point_at("Close", 20, 20)
    tab.pointer_down()
    tab.pointer_up()
    expect not tab.is_visible(css(".album"))
  }
}

test "on every page and screen, Close stays in sight, and hides neither the last story nor a tab" {
  set_time_limit(240s)
  (width, height) = each((320, 454), (375, 667), (667, 375), (800, 370), (1280, 800))
  tab = if each(false, true) { open_full_scrapbook() } else { open_courtyard() }
  tab.resize(width, height)
  tab.click(css(".extras button", showing: "Scrapbook"))
  for page in tab.texts(css("[role=tab]")) {
    // It's reached by keyboard, from wherever the last page was left.
    tab.press_in(page, "enter")
    expect not tab.bounding_box(page).overlaps(tab.bounding_box(css(".album header")))
    for share in [0.4, 2.0] {
      scroll_album(tab, share)
      expect_in_sight(tab, height, ["Close"])
    }

    expect_last_story_whole(tab, height)
  }
}

test "at 568 by 320 a picture is taller than the dialog, but Close stays in sight" {
  set_time_limit(120s)
  tab = open_full_scrapbook()
  tab.resize(568, 320)
  tab.click("Scrapbook: 50 of 50")
  picture = tab.bounding_box(css(".album li:first-child canvas"))
  expect picture.height > tab.bounding_box(css(".album")).height
  for share in [0.4, 2.0] {
    scroll_album(tab, share)
    expect_in_sight(tab, 320, ["Close"])
  }
}
