import test_tabs { open_tab }
import ./playing { play }

data FakeSpeaker {}

FakeSpeaker is Speaker {
  fn ring(self, _word: Str) {}
  fn hush(self) {}
}

test "muting cuts the tune short, and no word rings until it's unmuted"
    with test_tabs, Speaker = FakeSpeaker {} {
  set_time_limit(120s)
  tab = open_tab("/?order=knight")
  play(tab, "castle")
  hushes = Speaker.hush.calls.size
  tab.click("Mute")
  expect Speaker.hush.calls.size == hushes + 1
  play(tab, "lance")
  tab.click("Unmute")
  play(tab, "steed")
  expect Speaker.ring.calls.map(call => call.args.word) == ["castle", "steed"]
}
