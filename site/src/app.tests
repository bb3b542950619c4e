import test_tabs { css, open_blank_tab, wait }
import ./helpers { canvas, caption, glimpse, open_at_night, open_courtyard, swap, wake, watch }

with test_tabs

test "a night and a morning play through with the sound on" {
  tab = open_at_night()
  expect tab.attribute("Sound", "aria-pressed") == "false"
  tab.click("Sound")
  expect tab.attribute("Sound", "aria-pressed") == "true"
  swap(tab, "Mint Cottage", "Rose Villa")
  wake(tab)
  watch(tab, "Shave")
  expect caption(tab).starts_with("Figaro soaps the trombone.")
}
