import test_tabs { css, open_tab, wait }

with test_tabs

test "the page opens on a green lawn" {
  tab = open_tab("/")
  wait(100ms)
  lawn = tab.color_at(css("#stage"), 600, 570)
  expect lawn.g > lawn.r and lawn.g > lawn.b
}
