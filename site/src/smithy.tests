import random
import test_tabs { css, open_blank_tab, open_tab }
import ./playing { figures, play, played, stars, stars_in_book, store_entries, store_ledger, stored_ledger, take_hint }

with test_tabs

test "a tab that was left open doesn't erase the words fired in another" {
  set_time_limit(120s)
  (busy, idle) = (open_tab("/?order=knight"), open_tab("/?order=knight"))
  play(busy, "castle lance steed")
  idle.click(css("#hint"))
  busy.reload()
  expect played(busy) == ["castle", "lance", "steed"]
  expect idle.value("Word") == "armor"
}

type Move = fire | hint | fresh_bar | reload

// Opening two tabs takes seconds, so this draws one long session in place of many short ones.
test "whichever tab each move is made in, both show the bar that all the moves make" {
  set_time_limit(120s)
  tabs = [open_tab("/?order=knight"), open_tab("/?order=knight")]
  for tab in tabs { tab.set_reduced_motion(true) }
  var rng = random.new(1), words = List<Text>(), was_hinted = false
  for _ in 0..40 {
    (tab, word) = if rng.below(2) == 0 { (tabs[0], "to") } else { (tabs[1], "am") }
    match Move.all[rng.below(Move.all.size)] {
      :fire => {
        play(tab, word)
        words.push(word)
      }
      :hint => {
        take_hint(tab)
        was_hinted = true
      }
      :fresh_bar => {
        if was_hinted or not words.is_empty() { tab.click("Fresh bar") }
        words.clear()
      }
      :reload => tab.reload()
    }

    for shown in tabs {
      expect played(shown) == words
      expect shown.is_visible("(costs the third star)") == not was_hinted
      expect shown.is_visible(css("#helped")) == was_hinted
    }
  }
}

test "a tab that missed another's save still adds its word to the newest bar" {
  set_time_limit(120s)
  tab = open_tab("/?order=knight")
  store_ledger(tab, `{"entries":{"knight":{"played":["castle"]}}}`, is_heard: false)
  play(tab, "lance")
  tab.reload()
  expect played(tab) == ["castle", "lance"]
}

test "a bar that can't be saved stays on the bench, and is saved once there's room" {
  set_time_limit(120s)
  tab = open_tab("/?order=knight")
  play(tab, "castle")
  tab.set_storage_full(true)
  play(tab, "lance steed")
  tab.hide()
  tab.show()
  expect played(tab) == ["castle", "lance", "steed"]

  tab.set_storage_full(false)
  play(tab, "armor")
  tab.reload()
  expect tab.is_visible("A masterwork")
}

test "a reload stays on its own order, though another tab has worked on a different one" {
  set_time_limit(120s)
  tab = open_tab("/")
  play(tab, "moo")
  play(open_tab("/?order=queen"), "to")
  tab.reload()
  expect played(tab) == ["moo"]
}

test "however a tab was opened, its address names its order after any move" {
  set_time_limit(120s)
  tab = open_blank_tab()
  store_ledger(tab, `{"entries":{"3":{"played":["station"]}},"latest":"3"}`)
  tab.visit(each("/", "/?order=plumber"))
  tab.type("Word", "to")
  tab.click(each("Fire", css("#hint"), "Fresh bar", "Hand it over"))
  expect tab.address() == "/?order=3"
}

test "a damaged entry starts its own order afresh, and no other" {
  set_time_limit(120s)
  tab = open_blank_tab()
  store_entries(tab, [
    ("astronomer", `{"best":7}`),
    ("farmer", `{"played":["feed"],"is_finished":true,"best":3}`),
  ])
  tab.visit("/?order=farmer")
  expect tab.is_visible("A masterwork") and played(tab) == ["feed"]
  tab.visit("/?order=astronomer")
  expect played(tab) == [] and stars_in_book(tab)[..2] == [0, 3]

  play(tab, "moon")
  tab.reload()
  expect stars_in_book(tab)[..2] == [3, 3]
  expect tab.stored(:local, "ledger.replaced")?.contains(`"best":7`) == true
}

test "a bar that was saved with ABACK comes back with it" {
  set_time_limit(120s)
  tab = open_blank_tab()
  store_ledger(
    tab,
    `{"entries":{"knight":{"played":["aback"],"was_hinted":false,"is_finished":false,"best":0}},"latest":"knight"}`,
  )
  tab.visit("/")
  expect played(tab) == ["aback"]
  expect tab.name_of(css("#forge")).ends_with("Yours: straw C, K; bronze B; purple A.")
}

test "a bar that the last version saved with a hint counts as help on its order" {
  set_time_limit(120s)
  tab = open_blank_tab()
  store_ledger(
    tab,
    `{"entries":{"astronomer":{"played":["no"],"was_hinted":true,"is_finished":false,"best":0}}}`,
  )
  tab.visit("/")
  tab.click("Fresh bar")
  play(tab, "moon")
  expect stars_in_book(tab)[0] == 2
}

test "the customer's words, opened in a tab that missed a fresh bar, count against that bar" {
  set_time_limit(120s)
  tab = open_tab("/?order=tailor")
  play(tab, "to")
  tab.click("Hand it over")
  store_ledger(tab, `{"entries":{"tailor":{"played":["cotton"]}}}`, is_heard: false)
  tab.click("How the customer's bar was made")
  play(tab, "button")
  expect tab.is_visible("A perfect match")
}

test "a tab that missed another's save gets its hint for the newest bar" {
  set_time_limit(120s)
  tab = open_tab("/?order=knight")
  store_ledger(tab, `{"entries":{"knight":{"played":["castle"]}}}`, is_heard: false)
  tab.click(css("#hint"))
  expect tab.value("Word") == "lance"
}

test "the customer's words are saved as later help on a finished bar, and as help on the next" {
  set_time_limit(120s)
  tab = open_tab("/?order=farmer")
  play(tab, "feed")
  tab.click("How the customer's bar was made")
  expect stored_ledger(tab)
    == `{"entries":{"farmer":{"played":["feed"],"was_hinted":false,"is_finished":true,"best":3,"was_helped_later":true,"way":[]}},"latest":"farmer"}`
  tab.click("Try again")
  expect stored_ledger(tab)
    == `{"entries":{"farmer":{"played":[],"was_hinted":true,"is_finished":false,"best":3,"was_helped_later":false,"way":[]}},"latest":"farmer"}`
}

test "a saved word that isn't listed is dropped, and the rest are played" {
  set_time_limit(120s)
  tab = open_blank_tab()
  store_ledger(tab, `{"entries":{"knight":{"played":["castle","xq","lance"]}}}`)
  tab.visit("/?order=knight")
  expect played(tab) == ["castle", "lance"] and figures(tab) == ["2", "6", "7"]
  play(tab, "steed armor")
  expect stars(tab) == "3 of 3 stars"
}

test "saved text that isn't JSON starts every order afresh, and later stars are kept" {
  set_time_limit(120s)
  tab = open_blank_tab()
  tab.store(
    :local,
    "ledger",
    `{"entries":{"farmer":{"played":["feed"],"is_finished":true,"best":3}`,
  )
  tab.visit("/")
  expect tab.texts(css(".customer")) == ["— The astronomer"]
  expect stars_in_book(tab) == List.filled(12, 0)
  play(tab, "moon")
  expect stars(tab) == "3 of 3 stars"
  tab.reload()
  expect stars_in_book(tab) == [3] + List.filled(11, 0)
}
