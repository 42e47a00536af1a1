// Two tabs on one browser's storage, even where one misses the other's save.
import random
import test_tabs { css, open_tab, wait }
import ./paint/gauge { column_ends_at, pixel }
import ./playing { advice, figures, mark, play, played, store_ledger, take_hint, wipe, wipes_left }

with test_tabs

test "a tab that was left open doesn't erase the words fired in another" {
  set_time_limit(120s)
  (busy, idle) = (open_tab("/?order=knight"), open_tab("/?order=knight"))
  play(busy, "castle lance steed")
  idle.click(css("#hint"))
  busy.reload()
  expect played(busy) == ["castle", "lance", "steed"]
  expect idle.value("Word") == "armor"
}

type Move = fire | hint | fresh_bar | reload

// Opening two tabs takes seconds, so this draws one long session in place of many short ones.
test "whichever tab each move is made in, both show the bar that all the moves make" {
  set_time_limit(120s)
  tabs = [open_tab("/?order=knight"), open_tab("/?order=knight")]
  for tab in tabs { tab.set_reduced_motion(true) }
  var rng = random.new(1), words = List<Text>(), was_hinted = false
  for _ in 0..40 {
    (tab, word) = if rng.below(2) == 0 { (tabs[0], "to") } else { (tabs[1], "am") }
    match Move.all[rng.below(Move.all.size)] {
      :fire => {
        play(tab, word)
        words.push(word)
      }
      :hint => {
        take_hint(tab)
        was_hinted = true
      }
      :fresh_bar => {
        if was_hinted or not words.is_empty() { tab.click("Fresh bar") }
        words.clear()
      }
      :reload => tab.reload()
    }

    for shown in tabs {
      expect played(shown) == words
      expect shown.is_visible("(costs the third star)") == not was_hinted
      expect shown.is_visible(css("#helped")) == was_hinted
    }
  }
}

test "two tabs keep each other's stars" {
  set_time_limit(120s)
  (first, second) = (open_tab("/?order=farmer"), open_tab("/?order=banker"))
  play(first, "feed")
  play(second, "trust")
  first.click("Try again")
  first.click("Order book")
  expect first.texts(css("#total")) == ["6 of 36 stars"]
}

test "two tabs on one order keep its best stars, and share a second try" {
  set_time_limit(120s)
  (first, second) = (open_tab("/"), open_tab("/"))
  play(first, "moon")
  expect first.is_visible("A masterwork") and second.is_visible("A masterwork")
  second.click("Try again")
  play(second, "zoo")
  second.click("Hand it over")
  expect first.is_visible("One for the scrap bin")
  first.reload()
  expect played(first) == ["zoo"]
  first.click("Order book")
  expect first.texts(css("#total")) == ["3 of 36 stars"]
}

test "two tabs share a bar's wipes, and show the same heat after a reload" {
  set_time_limit(120s)
  (first, second) = (open_tab("/?order=knight"), open_tab("/?order=knight"))
  play(first, "castle")
  wipe(first, "A-E")
  wipe(second, "R-T")
  play(second, "lance")
  wipe(first, "L-N")
  for tab in [first, second] {
    tab.reload()
    wait(1s)
    expect tab.name_of(css("#forge")).ends_with("Yours: straw A, C, E, L–N, S–T.")
    expect column_ends_at(tab, 'k', 9) and column_ends_at(tab, 'o', 6)
    expect "lmn".bytes.all(letter => pixel(tab, letter, 1).a < 255)
    expect figures(tab)[0] == "2" and wipes_left(tab) == "0 wipes left"
    wipe(tab, "A")
    expect advice(tab) == "No wipes are left for this bar."
  }
}

test "a tab that missed another's save still adds its word to the newest bar" {
  set_time_limit(120s)
  tab = open_tab("/?order=knight")
  store_ledger(tab, `{"entries":{"knight":{"played":["castle"]}}}`, is_heard: false)
  play(tab, "lance")
  tab.reload()
  expect played(tab) == ["castle", "lance"]
}

test "a tab that missed another's save gets its hint for the newest bar" {
  set_time_limit(120s)
  tab = open_tab("/?order=knight")
  store_ledger(tab, `{"entries":{"knight":{"played":["castle"]}}}`, is_heard: false)
  tab.click(css("#hint"))
  expect tab.value("Word") == "lance"
}

test "the customer's words, opened in a tab that missed a fresh bar, count against that bar" {
  set_time_limit(120s)
  tab = open_tab("/?order=tailor")
  play(tab, "to")
  tab.click("Hand it over")
  store_ledger(tab, `{"entries":{"tailor":{"played":["cotton"]}}}`, is_heard: false)
  tab.click("How the customer's bar was made")
  play(tab, "button")
  expect tab.is_visible("A perfect match")
}

test "a tab that missed the last wipe gets no fourth, and doesn't fire its word" {
  set_time_limit(120s)
  tab = open_tab("/")
  play(tab, "no")
  tab.type("Word", "moon")
  mark(tab, "M-P")
  newest = `{"entries":{"astronomer":{"played":["no","wipe L-L","wipe Q-Q","wipe N-N"]}}}`
  store_ledger(tab, newest, is_heard: false)
  tab.click(each("Wipe", "Fire"))
  expect advice(tab) == "No wipes are left for this bar."
  expect played(tab) == ["no", "wipe L", "wipe Q", "wipe N"]
}
