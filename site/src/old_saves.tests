// Browsers still hold saves that lack some of what the page writes today. Keep each text here
// exactly as it is, and never bring one up to date.
import test_tabs { css, open_blank_tab, open_tab }
import ./playing {
  customer, follow_hints, play, played, stars, stars_in_book, store_ledger, wipes_left,
}

with test_tabs

test "a saved bar comes back with its words and colors, even a rare word such as ABACK" {
  set_time_limit(120s)
  tab = open_blank_tab()
  store_ledger(
    tab,
    `{"entries":{"knight":{"played":["aback"],"was_hinted":false,"is_finished":false,"best":0}},"latest":"knight"}`,
  )
  tab.visit("/")
  expect played(tab) == ["aback"]
  expect tab.name_of(css("#forge")).ends_with("Yours: straw C, K; bronze B; purple A.")
}

test "a save that has only was_hinted counts as help on its order, even on a fresh bar" {
  set_time_limit(120s)
  tab = open_blank_tab()
  store_ledger(
    tab,
    `{"entries":{"astronomer":{"played":["no"],"was_hinted":true,"is_finished":false,"best":0}}}`,
  )
  tab.visit("/")
  tab.click("Fresh bar")
  play(tab, "moon")
  expect stars_in_book(tab)[0] == 2
}

test "a walk-in's and a day's bars that were saved with no way can still be finished" {
  set_time_limit(120s)
  tab = open_tab("/")
  store_ledger(
    tab,
    `{"entries":{"3":{"played":["station"],"was_hinted":true,"is_finished":false,"best":0},"2027-01-08":{"played":["cell","crust"],"was_hinted":false,"is_finished":false,"best":1}},"latest":"3"}`,
  )
  tab.reload()
  play(tab, "regress")
  expect customer(tab) == "Walk-in no. 3" and tab.is_visible("A perfect match")
  tab.visit("/?order=2027-01-08")
  play(tab, "descend")
  expect tab.is_visible("A masterwork")
}

test "a save of words alone keeps its bars, ways and stars, and leaves all three wipes" {
  set_time_limit(120s)
  tab = open_blank_tab()
  store_ledger(
    tab,
    `{"entries":{"clockmaker":{"played":["clock"],"was_hinted":true,"way":["noon"]},"farmer":{"played":["feed"],"is_finished":true,"best":3}}}`,
  )
  tab.visit("/?order=clockmaker")
  expect played(tab) == ["clock"] and wipes_left(tab) == "3 wipes left"
  follow_hints(tab)
  expect stars(tab) == "2 of 3 stars" and played(tab) == ["clock", "noon"]
  tab.visit("/?order=farmer")
  tab.click("Copy result")
  expect tab.copied()?.starts_with("Tempering the Alphabet ★★★ 1 word, par 2\n") == true
}
