// The page as a whole, and its sound.
import test_tabs { wait }
import ./helpers {
  caption, glimpse, open_at_night, open_courtyard, skip_to_night, swap, wake, watch,
}

with test_tabs

test "a night and a morning play through with the sound on" {
  set_time_limit(120s)
  tab = open_at_night()
  expect tab.attribute("Sound", "aria-pressed") == "false"
  tab.click("Sound")
  expect tab.attribute("Sound", "aria-pressed") == "true"
  swap(tab, "Mint Cottage", "Rose Villa")
  wake(tab)
  watch(tab, "Shave")
  expect caption(tab).starts_with("Figaro soaps the trombone.")
  watch(tab, "Bubble")
  wait(1s)
  expect caption(tab).starts_with("The bubble bursts in Gerald's bowl.")
}

test "the sound can be turned off in the middle of a tune, and on again" {
  set_time_limit(120s)
  tab = open_courtyard()
  for is_on in [true, false, true, false] {
    tab.click("Sound")
    expect tab.attribute("Sound", "aria-pressed") == "{is_on}"
    watch(tab, "Coffee")
  }
}

test "with less motion, a morning that's put back is the first one again, pixel for pixel" {
  set_time_limit(120s)
  tab = open_courtyard()
  tab.set_reduced_motion(true)
  watch(tab, "Kiss")
  first = glimpse(tab)

  skip_to_night(tab)
  swap(tab, "Mustard House", "Mint Cottage")
  wake(tab)
  watch(tab, "Kiss")
  expect glimpse(tab) != first

  skip_to_night(tab)
  swap(tab, "Mint Cottage", "Mustard House")
  wake(tab)
  watch(tab, "Kiss")
  expect glimpse(tab) == first
}

test "the page survives someone who presses everything" {
  set_time_limit(120s)
  open_courtyard().run_random_steps(60)
}
