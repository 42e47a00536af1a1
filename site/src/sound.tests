import test_tabs { open_tab }
import ./playing { mark, play, wipe }

data FakeSpeaker {}

FakeSpeaker is Speaker {
  fn ring(self, _word: Str) {}
  fn hiss(self) {}
  fn hush(self) {}
}

test "muting cuts the tune short, and no word rings until it's unmuted"
    with test_tabs, Speaker = FakeSpeaker {} {
  set_time_limit(120s)
  tab = open_tab("/?order=knight")
  play(tab, "castle")
  hushes = Speaker.hush.calls.size
  tab.click("Mute")
  expect Speaker.hush.calls.size == hushes + 1
  play(tab, "lance")
  tab.click("Unmute")
  play(tab, "steed")
  expect Speaker.ring.calls.map(call => call.args.word) == ["castle", "steed"]
}

test "muting lasts past a reload" with test_tabs {
  set_time_limit(120s)
  tab = open_tab("/")
  tab.click("Mute")
  tab.reload()
  tab.click("Unmute")
  expect tab.is_visible("Mute")
}

test "a wipe hisses, by Wipe or by Fire, unless it's refused or the sound is muted"
    with test_tabs, Speaker = FakeSpeaker {} {
  set_time_limit(120s)
  tab = open_tab("/?order=knight")
  play(tab, "castle")
  wipe(tab, "X-Z")
  play(tab, "lance")
  expect Speaker.hiss.calls.size == 0 and Speaker.ring.calls.size == 1
  wipe(tab, "A-E")
  mark(tab, "R-T")
  play(tab, "lance")
  expect Speaker.hiss.calls.size == 2
  tab.click("Mute")
  wipe(tab, "L-N")
  expect Speaker.hiss.calls.size == 2 and tab.is_visible("0 wipes left")
}
