import test_tabs { BrowserTab, TestColor, css, open_tab, wait }
import ../playing { area_of, mark, play }

with test_tabs

const safe = TestColor { r: 240, g: 232, b: 218, a: 255 }
const too_hot = TestColor { r: 255, g: 84, b: 72, a: 255 }

// The gauge's pixel over a letter, at the height of this heat.
pub fn pixel(tab: BrowserTab, letter: u8, heat: Int) -> TestColor {
  row = area_of(tab, "#forge").gauge_row()
  tab.color_at(
    css("#forge"),
    row.x(F64(letter - 'a')),
    row.bottom() - row.height * F64(heat) / 130.0,
  )
}

// Only columns are painted fully opaque.
pub fn column_ends_at(tab: BrowserTab, letter: u8, heat: Int) -> Bool {
  pixel(tab, letter, heat - 2).a == 255 and pixel(tab, letter, heat + 2).a < 255
}

test "each window covers the heats that give its letter's ordered color" {
  tab = open_tab("/")
  wait(100ms)
  expect [22, 28, 42, 48].map(heat => pixel(tab, 'm', heat).a > 200) == [false, true, true, false]
  expect [62, 68, 82, 88].map(heat => pixel(tab, 'o', heat).a > 200) == [false, true, true, false]
}

test "the columns show the heat that's left, and the forecast stands on top of it" {
  tab = open_tab("/")
  play(tab, "no")
  expect column_ends_at(tab, 'm', 7) and column_ends_at(tab, 'n', 17)

  tab.type("Word", "mom")
  wait(100ms)
  expect column_ends_at(tab, 'm', 67) and pixel(tab, 'm', 60) == too_hot
  expect column_ends_at(tab, 'n', 47) and pixel(tab, 'n', 30) == safe
  expect column_ends_at(tab, 'l', 21) and pixel(tab, 'l', 15) == safe
}

test "a word typed while the torch is still at work is forecast on the bar that it will meet" {
  tab = open_tab("/")
  tab.type("Word", "no")
  tab.press("enter")
  tab.type("Word", "mom")
  wait(50ms)
  expect column_ends_at(tab, 'm', 67)
}

test "a forecast that just reaches the next color is too hot" {
  tab = open_tab("/")

  // This leaves A at 15, so the spill from B takes it to exactly 25.
  play(tab, "cacti")
  tab.type("Word", "b")
  wait(100ms)
  expect pixel(tab, 'a', 20) == too_hot
}

test "the forecast starts from 0 on a marked stretch, unless that wipe would be refused" {
  set_time_limit(120s)
  tab = open_tab("/")
  play(tab, "no")
  mark(tab, "M-O")
  wait(100ms)
  expect pixel(tab, 'n', 10).a < 255 and column_ends_at(tab, 'p', 7)

  tab.type("Word", "moon")
  wait(100ms)
  expect column_ends_at(tab, 'n', 60) and pixel(tab, 'n', 10) == safe
  expect column_ends_at(tab, 'p', 27) and pixel(tab, 'p', 20) == too_hot

  mark(tab, "J-O")
  wait(100ms)
  expect column_ends_at(tab, 'n', 77)
}
