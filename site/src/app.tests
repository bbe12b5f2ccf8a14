import test_tabs { css, open_tab, wait }

with test_tabs

test "a red fish hangs in the middle of the window" {
  tab = open_tab("/")
  wait(100ms)
  box = tab.bounding_box(css("#stage"))
  middle = tab.color_at(css("#stage"), box.width / 2.0 + 150.0, box.height / 2.0)
  expect middle.r > 150 and middle.g < 90 and middle.a == 255
  expect tab.color_at(css("#stage"), 40.0, 40.0).a == 0
}
