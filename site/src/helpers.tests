import test_tabs { BrowserTab, TestColor, becomes_true, css, open_blank_tab, open_tab, wait }

pub fn canvas() -> Text { css("#stage") }

// A few frames a second are enough to get through a morning.
pub fn open_courtyard() -> BrowserTab {
  tab = open_tab("/")
  tab.set_frame_rate(4)
  wait(500ms)
  tab
}

pub fn open_with_saved(text: Str?) -> BrowserTab {
  tab = open_blank_tab()
  tab.store(:local, "scrapbook", text)
  tab.visit("/")
  tab.set_frame_rate(4)
  wait(500ms)
  tab
}

// A row of pixels across the middle of the picture.
pub fn glimpse(tab: BrowserTab) -> List<TestColor> {
  List.filled_by(12, i => tab.color_at(canvas(), 150.0 + 50.0 * F64(i), 380))
}

// Each of them is wholly on the screen. Pointing at it fails if anything lies over it.
pub fn expect_in_sight(tab: BrowserTab, height: Int, targets: [Text]) {
  for target in targets {
    box = tab.bounding_box(target)
    expect box.y >= 0.0 and box.y + box.height <= F64(height)
    for y in [3.0, box.height - 3.0] { tab.point_at(target, box.width / 2.0, y) }
  }
}

pub fn caption(tab: BrowserTab) -> Text { tab.texts(css("#caption")).join("") }

pub fn diary(tab: BrowserTab) -> List<Text> { tab.texts(css(".diary button")) }

pub fn wind(tab: BrowserTab, line: Str) { tab.click(css(".diary button", showing: line)) }

// Winds the morning to a favor, and waits for it to land.
pub fn watch(tab: BrowserTab, favor: Str) {
  wind(tab, favor)
  wait(3s)
}

// Skips the morning, and waits until the buttons take presses again.
pub fn skip_to_night(tab: BrowserTab) {
  tab.click("Skip to night")
  wait(750ms)
}

pub fn open_at_night() -> BrowserTab {
  tab = open_courtyard()
  tab.click("Skip to night")
  wait(2s)
  tab
}

pub fn pick(tab: BrowserTab, block: Str) { tab.click(css(".roster button", showing: block)) }

pub fn swap(tab: BrowserTab, first: Str, second: Str) {
  pick(tab, first)
  pick(tab, second)
}

pub fn tap_sky(tab: BrowserTab) {
  tab.finger_down(canvas(), 30, 30)
  tab.finger_up()
}

pub fn wake(tab: BrowserTab) {
  tab.click("Bring the dawn")
  expect becomes_true(30s, () => caption(tab).starts_with("Dawn."))
}

pub fn open_at_dawn_after(pairs: [(Str, Str)]) -> BrowserTab {
  tab = open_at_night()
  for (first, second) in pairs { swap(tab, first, second) }
  wake(tab)
  tab
}
