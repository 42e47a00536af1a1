import test_tabs { BrowserTab, css, open_tab, wait }
import ../playing { area_of, play }

with test_tabs

// Which of L, M, N and O have a cross, going by the red disc between its arms.
fn crossed(tab: BrowserTab, canvas: Str, row: Row) -> List<Bool> {
  [11.0, 12.0, 13.0, 14.0].map(place => {
    pixel = tab.color_at(css(canvas), row.x(place), row.middle() - 6.0)
    pixel.r > 240 and pixel.g < 110
  })
}

test "only the overheated letter is crossed, at the forge and on the counter" {
  tab = open_tab("/")
  play(tab, "mom")
  expect crossed(tab, "#forge", area_of(tab, "#forge").order_row()) == [false, true, false, false]
  tab.click("Hand it over")
  wait(1s)
  row = area_of(tab, "#counter").marks_row()
  expect crossed(tab, "#counter", row) == [false, true, false, false]
}

test "on the counter, only the letters that are too pale are ringed" {
  set_time_limit(120s)
  tab = open_tab("/")
  play(tab, "moo")
  tab.click("Hand it over")
  wait(1s)
  row = area_of(tab, "#counter").marks_row()
  ringed = [11.0, 12.0, 13.0, 14.0].map(place => {
    pixel = tab.color_at(css("#counter"), row.x(place), row.middle() - 7.0)
    pixel.r > 200 and pixel.g > 200
  })

  expect ringed == [false, false, true, true]
}
