import test_tabs { BrowserTab, css, open_tab }
import ./playing { play }

with test_tabs

fn played(tab: BrowserTab) -> List<Text> { tab.texts(css("#played li")) }

test "a tab that was left open doesn't erase the words fired in another" {
  set_time_limit(120s)
  (busy, idle) = (open_tab("/?order=knight"), open_tab("/?order=knight"))
  play(busy, "castle lance steed")
  idle.click(css("#hint"))
  busy.reload()
  expect played(busy) == ["castle", "lance", "steed"]
  expect idle.value("Word") == "armor"
}

type Move = fire | hint | fresh_bar | reload
data Turn { is_in_first: Bool, move: Move }
type Session = List<Turn> where it.size <= 8

test "whichever tab each move is made in, both show the bar that all the moves make" (
  session: Session,
) {
  set_time_limit(120s)
  tabs = [open_tab("/?order=knight"), open_tab("/?order=knight")]

  // The bar starts with a word on it, so that even a short session has something to lose.
  play(tabs[0], "to")
  var words: List<Text> = ["to"], was_hinted = false
  for turn in session {
    (tab, word) = if turn.is_in_first { (tabs[0], "to") } else { (tabs[1], "am") }
    match turn.move {
      :fire => {
        play(tab, word)
        words.push(word)
      }
      :hint => {
        tab.click(css("#hint"))
        was_hinted = true
      }
      :fresh_bar => {
        if was_hinted or not words.is_empty() { tab.click("Fresh bar") }
        words.clear()
        was_hinted = false
      }
      :reload => tab.reload()
    }

    for shown in tabs {
      expect played(shown) == words
      expect shown.is_visible("(costs the third star)") == not was_hinted
    }
  }
}

test "a tab that missed another's save still adds its word to the newest bar" {
  set_time_limit(120s)
  tab = open_tab("/?order=knight")
  tab.store(:local, "ledger", `{"entries":{"knight":{"played":["castle"]}}}`, is_heard: false)
  play(tab, "lance")
  tab.reload()
  expect played(tab) == ["castle", "lance"]
}
