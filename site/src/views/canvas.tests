import test_tabs { css, open_tab, wait }

with test_tabs

test "the forge stays sharp when its window moves to a denser screen" {
  tab = open_tab("/")
  wait(100ms)
  expect tab.attribute(css("#forge"), "width") == "1088"
  tab.resize(1280, 800, pixel_ratio: 2.0)
  wait(100ms)
  expect tab.attribute(css("#forge"), "width") == "2176"
  tab.resize(1280, 800, pixel_ratio: 1.25)
  wait(100ms)
  expect tab.attribute(css("#forge"), "width") == "1360"
}
