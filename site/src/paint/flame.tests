import test_tabs { TestColor, css, open_tab, wait }
import ../playing { area_of }

const ember = TestColor { r: 255, g: 138, b: 48, a: 255 }

test "a typed letter has a small flame for each time that it appears" with test_tabs {
  tab = open_tab("/")
  tab.type("Word", "feed")
  wait(100ms)
  row = area_of(tab, "#forge").bar_row()
  counts = [2.0, 3.0, 4.0, 5.0].map(place => {
    [17.0, 36.0, 55.0].count(
      drop => tab.color_at(css("#forge"), row.x(place), row.bottom() + drop) == ember
    )
  })

  expect counts == [0, 1, 2, 1]
}
