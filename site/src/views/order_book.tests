import test_tabs { css, open_blank_tab, open_tab, wait }
import ../playing { advice, area_of, customer, figures, painted, pick, play, played, store_entries }

with test_tabs

test "stars go in the book, and the next order is the next one without any" {
  set_time_limit(120s)
  tab = open_tab("/?order=farmer")
  play(tab, "feeds")
  tab.click("Hand it over")
  pick(tab, "A telescope ring")
  play(tab, "moon")
  tab.click("Next order")
  expect customer(tab) == "The banker" and tab.is_focused("Word")

  tab.visit("/")
  expect customer(tab) == "The banker"
  tab.click("Order book")
  expect tab.texts(css("#total")) == ["4 of 36 stars"]
  expect [1, 2, 3].map(n => tab.count(css(".orders li:nth-child({n}) .earned"))) == [3, 1, 0]
}

test "each card shows its own order's bar" {
  set_time_limit(120s)
  tab = open_tab("/")
  tab.click("Order book")
  wait(1s)
  canvas = ".orders li:nth-child(3) canvas"
  expect painted(tab, canvas, area_of(tab, canvas).whole_row()) == ".................1232....."
}

test "leaving an order keeps its bar, and carries nothing over to the next" {
  set_time_limit(120s)
  tab = open_tab("/")
  tab.type("Word", "moo")
  tab.press("enter")
  tab.type("Word", "no")
  pick(tab, "A longsword")
  expect figures(tab) == ["0", "6", "13"] and tab.value("Word") == "" and tab.is_focused("Word")
  pick(tab, "A telescope ring")
  expect figures(tab) == ["1", "2", "2"]
}

test "today's order goes by the player's own date" {
  tab = open_blank_tab()
  tab.set_time_zone("Pacific/Honolulu")
  tab.visit("/")
  tab.click("Order book")
  tab.click(css("#daily"))
  expect customer(tab) == "The guild, 2027-02-28" and figures(tab)[1] == "5"
}

test "a walk-in's address gives a friend the same order" {
  set_time_limit(120s)
  tab = open_tab("/")
  tab.click("Order book")
  tab.click("Serve a walk-in")
  friend = open_tab(tab.address(), browser: "friend")
  expect customer(tab).starts_with("Walk-in no. ")
  expect customer(friend) == customer(tab) and advice(friend) == advice(tab)
}

test "an address that names no order opens the first one" {
  expect customer(open_tab("/?order=plumber")) == "The astronomer"
}

test "a scrapped order keeps its recipe hidden, and comes round again with its verdict" {
  set_time_limit(120s)
  tab = open_tab("/?order=farmer")
  play(tab, "zoo")
  tab.click("Hand it over")
  pick(tab, "A telescope ring")
  play(tab, "moon")
  tab.click("How the customer's bar was made")
  pick(tab, "A hay knife")
  expect tab.is_visible("One for the scrap bin") and tab.texts(css("#recipe li")) == []

  pick(tab, "A telescope ring")
  tab.click("Next order")
  expect customer(tab) == "The farmer" and tab.is_visible("One for the scrap bin")
  expect played(tab) == ["zoo"] and tab.texts(css("#recipe li")) == []
}

// The page runs as JavaScript, and the tests in ticket.tests don't.
test "a link that's been shared still opens its pattern" {
  set_time_limit(120s)
  (code, pattern) =
    each(("2027-01-08", "..344......2.1...1221....."), ("9999", "..11221.1...143....11....."))
  tab = open_tab("/?order={code}")
  wait(100ms)
  expect painted(tab, "#forge", area_of(tab, "#forge").order_row()) == pattern
}

test "a day's order has its own stars, and its copied link names it" {
  set_time_limit(120s)
  tab = open_tab("/?order=2027-03-01")
  play(tab, "meld fencer infect")
  tab.click("Copy result")
  expect tab.copied()?.ends_with("/?order=2027-03-01") == true
  tab.click("Next order")
  tab.click("Order book")
  expect tab.count(css("#daily .earned")) == 3 and tab.texts(css("#total")) == ["0 of 36 stars"]
}

test "once every customer has given a star, the next order is a walk-in" {
  set_time_limit(120s)
  tab = open_tab("/")
  store_entries(tab, Customer.all[1..].map(served => (served.name, `{"best":1}`)))
  play(tab, "moon")
  tab.click("Next order")
  expect customer(tab).starts_with("Walk-in no. ") and figures(tab)[0] == "0"
}

test "a walk-in's unfinished bar can be found again after another order" {
  set_time_limit(120s)
  tab = open_tab("/?order=3")
  play(tab, "station")
  pick(tab, "A longsword")
  tab.click("Order book")
  tab.click("Walk-in no. 3")
  play(tab, "regress")
  expect tab.is_visible("A masterwork")
  tab.click("Order book")
  expect tab.count(css("#unfinished")) == 0
}

test "the book leads back to an unfinished bar on every kind of order" {
  set_time_limit(120s)
  tab = open_blank_tab()

  // These have a customer, yesterday, today, tomorrow, and the first and last walk-ins.
  codes = ["queen", "2027-02-28", "2027-03-01", "2027-03-02", "1", "9999"]
  store_entries(tab, codes.map(code => (code, `{"played":["to"]}`)))
  tab.visit("/")
  tab.resize(360, 800)
  for code in codes {
    slip = ticket.from_code(code) else panic("that's a code")
    tab.click("Order book")
    expect not tab.overflows_horizontally(css("dialog"))
    tab.click(css("dialog button", showing: slip.wording().customer))
    expect tab.address() == "/?order={code}" and played(tab) == ["to"]
  }
}
