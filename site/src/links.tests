// The page's address, and the order that a link opens.
import test_tabs { css, open_blank_tab, open_tab }
import ./playing { play, played, store_ledger }

with test_tabs

test "a reload stays on its own order, though another tab has worked on a different one" {
  set_time_limit(120s)
  tab = open_tab("/")
  play(tab, "moo")
  play(open_tab("/?order=queen"), "to")
  tab.reload()
  expect played(tab) == ["moo"]
}

test "however a tab was opened, its address names its order after any move" {
  set_time_limit(120s)
  tab = open_blank_tab()
  store_ledger(tab, `{"entries":{"3":{"played":["station"]}},"latest":"3"}`)
  tab.visit(each("/", "/?order=plumber"))
  tab.type("Word", "to")
  tab.click(each("Fire", css("#hint"), "Fresh bar", "Hand it over"))
  expect tab.address() == "/?order=3"
}
