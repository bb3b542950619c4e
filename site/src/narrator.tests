import test_tabs { BrowserTab, wait }
import ./helpers { caption, open_at_night, swap, wake, watch }

with test_tabs

// Presses whatever is under the pointer by now.
fn press(tab: BrowserTab) {
  tab.pointer_down()
  tab.pointer_up()
}

test "reaching for Pause as night falls doesn't put the blocks back" {
  set_time_limit(120s)
  tab = open_at_night()
  swap(tab, "Mint Cottage", "Mustard House")
  wake(tab)
  watch(tab, "Hat")
  tab.hover("Pause")
  wait(8s)
  press(tab)
  wait(1s)
  expect caption(tab).starts_with("Nobody heard a thing.")
}
