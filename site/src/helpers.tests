import test_tabs { BrowserTab, TestColor, css, open_tab, wait }

pub fn canvas() -> Text { css("#stage") }

// A few frames a second are enough to get through a morning.
pub fn open_courtyard() -> BrowserTab {
  tab = open_tab("/")
  tab.set_frame_rate(4)
  wait(500ms)
  tab
}

// A row of pixels across the middle of the picture.
pub fn glimpse(tab: BrowserTab) -> List<TestColor> {
  List.filled_by(12, i => tab.color_at(canvas(), 150.0 + 50.0 * F64(i), 380))
}

pub fn caption(tab: BrowserTab) -> Text { tab.texts(css("#caption")).join("") }

pub fn diary(tab: BrowserTab) -> List<Text> { tab.texts(css(".diary button")) }

// Winds the morning to a favor, and waits for it to land.
pub fn watch(tab: BrowserTab, favor: Str) {
  tab.click(css(".diary button", showing: favor))
  wait(3s)
}
