import test_tabs { css, open_tab, wait }

test "the mask is painted in the middle of a clear canvas" with test_tabs {
  tab = open_tab("/")
  wait(100ms)
  box = tab.bounding_box(css("#bench"))
  expect tab.color_at(css("#bench"), box.width / 2.0, box.height / 2.0).a == 255
  expect tab.color_at(css("#bench"), 2.0, 2.0).a == 0
}
