import test_tabs { BrowserTab, css, open_blank_tab, open_tab, wait }
import ../playing {
  advice, area_of, castle_lance_link, customer, figures, moon_link, painted, pick, play, played,
  stars, store_entries,
}

with test_tabs

test "each card shows its own order's bar" {
  set_time_limit(120s)
  tab = open_tab("/")
  tab.click("Order book")
  wait(1s)
  canvas = ".orders li:nth-child(3) canvas"
  expect painted(tab, canvas, area_of(tab, canvas).whole_row()) == ".................1232....."
}

test "leaving an order keeps its bar, and carries nothing over to the next" {
  set_time_limit(120s)
  tab = open_tab("/")
  tab.type("Word", "moo")
  tab.press("enter")
  tab.type("Word", "no")
  pick(tab, "A longsword")
  expect figures(tab) == ["0", "6", "13"] and tab.value("Word") == "" and tab.is_focused("Word")
  pick(tab, "A telescope ring")
  expect figures(tab) == ["1", "2", "2"]
}

test "today's order goes by the player's own date" {
  tab = open_blank_tab()
  tab.set_time_zone("Pacific/Honolulu")
  tab.visit("/")
  tab.click("Order book")
  tab.click(css("#daily"))
  expect customer(tab) == "The guild, 2027-02-28" and figures(tab)[1] == "5"
}

test "a day's order has its own stars, and its copied link names it" {
  set_time_limit(120s)
  tab = open_tab("/?order=2027-03-01")
  play(tab, "meld fencer infect")
  tab.click("Copy result")
  expect tab.copied()?.ends_with("/?order=2027-03-01") == true
  tab.click("Next order")
  tab.click("Order book")
  expect tab.count(css("#daily .earned")) == 3 and tab.texts(css("#total")) == ["0 of 36 stars"]
}

test "a walk-in's unfinished bar can be found again after another order" {
  set_time_limit(120s)
  tab = open_tab("/?order=3")
  play(tab, "station")
  pick(tab, "A longsword")
  tab.click("Order book")
  tab.click("Walk-in no. 3")
  play(tab, "regress")
  expect tab.is_visible("A masterwork")
  tab.click("Order book")
  expect tab.count(css("#unfinished")) == 0
}

test "the book leads back to an unfinished bar on every kind of order" {
  set_time_limit(120s)
  tab = open_blank_tab()

  // These have a customer, yesterday, today, tomorrow, and the first and last walk-ins.
  codes = ["queen", "2027-02-28", "2027-03-01", "2027-03-02", "1", "9999"]
  store_entries(tab, codes.map(code => (code, `{"played":["to"]}`)))
  tab.visit("/")
  tab.resize(360, 800)
  for code in codes {
    slip = ticket.from_code(code) else panic("that's a code")
    tab.click("Order book")
    expect not tab.overflows_horizontally(css("dialog"))
    tab.click(css("dialog button", showing: slip.wording().customer))
    expect tab.address() == "/?order={code}" and played(tab) == ["to"]
  }
}

// The names under the book's heading of unfinished bars.
fn unfinished(tab: BrowserTab) -> List<Text> {
  tab.click("Order book")
  names = tab.texts(css("#unfinished button"))
  tab.click("Close")
  names
}

test "each friend's piece keeps its own bar, and has its own name in the book" {
  set_time_limit(120s)
  tab = open_tab(castle_lance_link)
  play(tab, "lance castle")
  expect advice(tab) == "Still needs heat: M." and figures(tab) == ["2", "3", "1"]
  tab.reload()
  expect played(tab) == ["lance", "castle"]
  tab.visit(moon_link)
  play(tab, "no")
  expect unfinished(tab) == ["A friend's piece no. 1", "A friend's piece no. 2"]

  tab.click("Order book")
  wait(1s)
  canvas = ".piece:last-child canvas"
  expect painted(tab, canvas, area_of(tab, canvas).whole_row()) == "............123..........."
  tab.click("A friend's piece no. 1")
  expect tab.address() == castle_lance_link and played(tab) == ["lance", "castle"]
  tab.click("Order book")
  tab.click("A friend's piece no. 2")
  expect tab.address() == moon_link and played(tab) == ["no"]
}

test "pieces with one pattern are told apart, and keep their numbers as others are finished" {
  set_time_limit(120s)
  mono = "/?order=f-6d6f6e6f-z"
  tab = open_tab(moon_link)
  for address in [moon_link, "/?order=17", mono] {
    tab.visit(address)
    play(tab, "no")
  }

  expect unfinished(tab) == ["A friend's piece no. 1", "Walk-in no. 17", "A friend's piece no. 2"]
  tab.visit(moon_link)
  tab.click("Hand it over")
  expect unfinished(tab) == ["Walk-in no. 17", "A friend's piece no. 2"]
}

test "a finished piece keeps its number, and is listed under it again after Try again" {
  set_time_limit(120s)
  tab = open_tab(moon_link)
  play(tab, "moon")
  tab.visit("/?order=f-66656564-z")
  tab.visit(moon_link)
  expect unfinished(tab) == ["A friend's piece no. 2"]
  tab.click("Try again")
  expect unfinished(tab) == ["A friend's piece no. 1", "A friend's piece no. 2"]
}

test "a friend's piece with a fresh bar stays in the book until it's matched" {
  set_time_limit(120s)
  tab = open_tab(moon_link)
  play(tab, "lance")
  tab.click("Fresh bar")
  pick(tab, "A hay knife")
  expect unfinished(tab) == ["A friend's piece no. 1"]
  tab.click("Order book")
  tab.click("A friend's piece no. 1")
  expect tab.address() == moon_link and figures(tab) == ["0", "2", "3"]
  play(tab, "moon")
  expect stars(tab) == "3 of 3 stars" and unfinished(tab) == []
}

test "a friend's piece that was only opened is in the book until it's handed over, unlike a walk-in" {
  set_time_limit(120s)
  tab = open_tab(moon_link)
  pick(tab, "A hay knife")
  expect unfinished(tab) == ["A friend's piece no. 1"]
  tab.reload()
  tab.click("Order book")
  tab.click("A friend's piece no. 1")
  wait(1s)
  tab.click("Hand it over")
  expect unfinished(tab) == []

  tab.visit(each("/?order=17", "/?order=2027-01-08"))
  pick(tab, "A hay knife")
  expect unfinished(tab) == []
}
