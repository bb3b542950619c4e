import test_tabs { BrowserTab, css, open_blank_tab, wait }
import ./helpers { watch }

with test_tabs

fn open_with_saved(text: Str?) -> BrowserTab {
  tab = open_blank_tab()
  tab.store(:local, "scrapbook", text)
  tab.visit("/")
  tab.set_frame_rate(4)
  wait(500ms)
  tab
}

// Opens the scrapbook, which has to hold that many stories, and closes it again.
fn tells_of_loss(tab: BrowserTab, count: Int) -> Bool {
  tab.click("Scrapbook: {count} of 50")
  does_tell = tab.is_visible("Some saved stories couldn't be read.")
  tab.click("Close")
  does_tell
}

test "an impossible story is left out, the others are kept, and that's said for the whole visit" {
  set_time_limit(120s)
  text = `{"kept":[{"favor":"coffee","block":"plum"},{"favor":"coffee","block":"tomato"},`
    + `{"favor":"coffee","block":"rose"}]}`
  tab = open_with_saved(text)
  tab.click("Scrapbook: 2 of 50")
  expect tab.is_visible("Coffee 2/5")
  tab.click("Close")
  expect tells_of_loss(tab, 2) and tab.stored(:local, "scrapbook") == text
  watch(tab, "Coffee")
  expect tells_of_loss(tab, 3) and tab.stored(:local, "scrapbook.unread") == text
  tab.reload()
  expect not tells_of_loss(tab, 3)
}

test "good favors and knock-ons are both kept from among bad ones" {
  set_time_limit(120s)
  tab = open_with_saved(
    `{"kept":[{"favor":"tea","block":"rose"},7,{"favor":"hat","block":"mint"}],`
      + `"knock_ons":[{"knock_on":"gerald","block":"plum"},{"knock_on":"gerald","block":"mint"}]}`
  )
  expect tells_of_loss(tab, 2)
  tab.click("Scrapbook: 2 of 50")
  tab.click("Hat 1/5")
  expect tab.name_of(css(".album canvas")) == "The hat reaches a weathercock"
  tab.click("Knock-ons 1/20")
  expect tab.name_of(css(".album canvas")) == "Gerald reaches Captain Stubbs"
}

test "text that's cut short gives an empty scrapbook that says so, and is set aside" {
  set_time_limit(120s)
  text = each(`{"kept":[{"favor":"coffee","blo`, `{"kept":[{"favor":"hat","block":"mint"},`)
  tab = open_with_saved(text)
  expect tells_of_loss(tab, 0)
  watch(tab, "Coffee")
  expect tells_of_loss(tab, 1) and tab.stored(:local, "scrapbook.unread") == text
}

test "with nothing saved, or a story saved twice, nothing is said or set aside" {
  set_time_limit(120s)
  twice = `{"kept":[{"favor":"coffee","block":"plum"},{"favor":"coffee","block":"plum"}]}`
  count = each(0, 1)
  tab = open_with_saved(if count == 0 { none } else { some(twice) })
  expect not tells_of_loss(tab, count)
  watch(tab, "Coffee")
  expect not tells_of_loss(tab, count + 1) and tab.stored_keys(:local) == ["scrapbook"]
}
