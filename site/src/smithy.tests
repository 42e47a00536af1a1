import test_tabs { BrowserTab, css, open_tab }
import ./playing { play }

with test_tabs

fn played(tab: BrowserTab) -> List<Text> { tab.texts(css("#played li")) }

test "a tab that was left open doesn't erase the words fired in another" {
  set_time_limit(120s)
  (busy, idle) = (open_tab("/?order=knight"), open_tab("/?order=knight"))
  play(busy, "castle lance steed")
  idle.click(css("#hint"))
  busy.reload()
  expect played(busy) == ["castle", "lance", "steed"]
  expect idle.value("Word") == "armor"
}
