// What the page shows and does while Hint is searching.
import codec
import test_tabs { css, open_tab, wait }
import ./playing { advice, play, played }

with test_tabs

const looking = "Looking for a way…"

test "a slow hint shows that it's looking, and an Enter meanwhile doesn't fire it" {
  set_time_limit(240s)
  words = "coercing panned prevailing trawlers funky whooped wonky fulfillment detest confiding "
    + "investments hooded"
  tab = open_tab("/?order=f-{codec.hex(words)}-z")
  play(tab, "knaves sun")
  tab.click(css("#hint"))
  expect advice(tab) == looking
  tab.press("enter")
  expect advice(tab) == looking and tab.value("Word") == ""
  wait(1s)
  expect tab.value("Word") == "demonstrations" and played(tab) == ["knaves", "sun"]
}
