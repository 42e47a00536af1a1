// What the page saves, and what it does when its storage is full or damaged.
import test_tabs { open_blank_tab, open_tab }
import ./playing {
  advice, customer, figures, play, played, stars, stars_in_book, store_entries, store_ledger,
  stored_ledger,
}

with test_tabs

test "a reload keeps the bar, even in the middle of a firing" {
  set_time_limit(120s)
  tab = open_tab("/")
  tab.type("Word", "moo")
  tab.press("enter")
  tab.reload()
  expect figures(tab) == ["1", "2", "2"] and advice(tab) == "Still needs heat: N–O."
}

test "the customer's words are saved as later help on a finished bar, and as help on the next" {
  set_time_limit(120s)
  tab = open_tab("/?order=farmer")
  play(tab, "feed")
  tab.click("How the customer's bar was made")
  expect stored_ledger(tab)
    == `{"entries":{"farmer":{"played":["feed"],"was_hinted":false,"is_finished":true,"best":3,"was_helped_later":true,"way":[]}},"latest":"farmer"}`
  tab.click("Try again")
  expect stored_ledger(tab)
    == `{"entries":{"farmer":{"played":[],"was_hinted":true,"is_finished":false,"best":3,"was_helped_later":false,"way":[]}},"latest":"farmer"}`
}

test "a bar that can't be saved stays on the bench, and is saved once there's room" {
  set_time_limit(120s)
  tab = open_tab("/?order=knight")
  play(tab, "castle")
  tab.set_storage_full(true)
  play(tab, "lance steed")
  tab.hide()
  tab.show()
  expect played(tab) == ["castle", "lance", "steed"]

  tab.set_storage_full(false)
  play(tab, "armor")
  tab.reload()
  expect tab.is_visible("A masterwork")
}

test "the game can be played when its storage is damaged or full" {
  set_time_limit(120s)
  tab = open_tab("/")
  store_ledger(tab, `{"entries":{"astronomer":{"best":7}}}`)
  tab.reload()
  tab.set_storage_full(true)
  play(tab, "moon")
  expect tab.is_visible("A masterwork")
}

test "a damaged entry starts its own order afresh, and no other" {
  set_time_limit(120s)
  tab = open_blank_tab()
  store_entries(tab, [
    ("astronomer", `{"best":7}`),
    ("farmer", `{"played":["feed"],"is_finished":true,"best":3}`),
  ])
  tab.visit("/?order=farmer")
  expect tab.is_visible("A masterwork") and played(tab) == ["feed"]
  tab.visit("/?order=astronomer")
  expect played(tab) == [] and stars_in_book(tab)[..2] == [0, 3]

  play(tab, "moon")
  tab.reload()
  expect stars_in_book(tab)[..2] == [3, 3]
  expect tab.stored(:local, "ledger.replaced")?.contains(`"best":7`) == true
}

test "a saved word that isn't listed is dropped, and the rest are played" {
  set_time_limit(120s)
  tab = open_blank_tab()
  store_ledger(tab, `{"entries":{"knight":{"played":["castle","xq","lance"]}}}`)
  tab.visit("/?order=knight")
  expect played(tab) == ["castle", "lance"] and figures(tab) == ["2", "6", "7"]
  play(tab, "steed armor")
  expect stars(tab) == "3 of 3 stars"
}

test "saved text that isn't JSON starts every order afresh, and later stars are kept" {
  set_time_limit(120s)
  tab = open_blank_tab()
  tab.store(
    :local,
    "ledger",
    `{"entries":{"farmer":{"played":["feed"],"is_finished":true,"best":3}`,
  )
  tab.visit("/")
  expect customer(tab) == "The astronomer"
  expect stars_in_book(tab) == List.filled(12, 0)
  play(tab, "moon")
  expect stars(tab) == "3 of 3 stars"
  tab.reload()
  expect stars_in_book(tab) == [3] + List.filled(11, 0)
}
