import test_tabs { TestColor, css, open_tab, wait }
import ../playing { area_of, mark, play }

with test_tabs

test "a mark is framed in blue, or in red if its wipe would be refused" {
  set_time_limit(120s)
  tab = open_tab("/")
  play(tab, "no")
  row = area_of(tab, "#forge").bar_row()
  for (letters, first, tint) in [
    ("M-P", 12.0, TestColor { r: 143, g: 211, b: 232, a: 255 }),
    ("K-P", 10.0, TestColor { r: 255, g: 84, b: 72, a: 255 }),
  ] {
    mark(tab, letters)
    wait(100ms)
    for edge in [first - 0.5, 15.5] {
      expect tab.color_at(css("#forge"), row.x(edge), row.middle()) == tint
    }
  }
}

test "steam rises from a wiped stretch and clears, and there's none with reduced motion" {
  set_time_limit(120s)
  (button, is_reduced) = (each("Wipe", "Fire"), each(false, true))
  tab = open_tab("/")
  tab.set_reduced_motion(is_reduced)
  play(tab, "feed")
  tab.set_frame_rate(10)
  row = area_of(tab, "#forge").gauge_row()
  (x, y) = (row.x(4.5), row.bottom() - 5.0)
  clear_air = tab.color_at(css("#forge"), x, y)
  tab.type("Word", "us")
  mark(tab, "C-G")
  tab.click(button)
  wait(700ms)
  expect (tab.color_at(css("#forge"), x, y) == clear_air) == is_reduced
  wait(2s)
  expect tab.color_at(css("#forge"), x, y) == clear_air
}
