// Sending a bar to a friend, from one browser to another.
import test_tabs { BrowserTab, css, open_tab, wait }
import ./playing {
  area_of, castle_lance_link, figures, handed_over, moon_link, painted, play, send, stars,
  stars_in_book, stored_ledger, wipe,
}

with test_tabs

fn expect_refusal(tab: BrowserTab, reason: Str) {
  tab.set_clipboard("a shopping list")
  tab.click("Send as an order")
  expect tab.is_visible("This bar can't be sent, since {reason}")
  expect tab.copied() == "a shopping list"
}

fn ordered(tab: BrowserTab) -> Text { tab.name_of(css("#forge")).cut('.').0 }

test "a matched bar opens as a friend's piece with its own stars, and sending saves nothing" {
  set_time_limit(120s)
  sender = open_tab("/")
  play(sender, "moon")
  saved = stored_ledger(sender) else panic("nothing was saved")
  expect send(sender) == moon_link
  expect stored_ledger(sender) == saved and sender.address() == "/?order=astronomer"
  expect stars_in_book(sender)[0] == 3
  expect sender.is_visible("If you look, later bars on this order earn two stars at most.")

  friend = open_tab(moon_link, browser: "friend")
  expect friend.texts(css(".slip h2, .customer")) == ["A friend's piece", "— A fellow smith"]
  expect ordered(friend) == "Order: straw M; bronze N; purple O"
  expect figures(friend) == ["0", "2", "3"]
  play(friend, "moon")
  expect stars(friend) == "3 of 3 stars"
  friend.click("Order book")
  expect friend.texts(css("#total")) == ["0 of 36 stars"]
}

test "a scrapped bar's words are the friend's hints and customer's words, and aren't in the link" {
  set_time_limit(120s)
  sender = handed_over("knight", "castle lance")
  expect stars(sender) == "0 of 3 stars" and send(sender) == castle_lance_link
  expect sender.copied()?.lower_ascii().contains(each("castle", "lance")) == false

  friend = open_tab(castle_lance_link, browser: "friend")
  expect ordered(friend) == "Order: straw A–E, L–N, S–T" and figures(friend)[1] == "3"
  for word in ["castle", "lance"] {
    friend.click(css("#hint"))
    expect friend.value("Word") == word
    play(friend, word)
  }

  expect stars(friend) == "2 of 3 stars"
  friend.click("How the customer's bar was made")
  expect friend.texts(css("#recipe li")) == ["castle", "lance"]
  friend.click("Copy result")
  expect friend.copied()?.ends_with(castle_lance_link) == true

  // The help stays with that piece, and touches no other.
  friend.visit(moon_link)
  play(friend, "moon")
  expect stars(friend) == "3 of 3 stars"
}

test "the same play gives the same link on any order" {
  set_time_limit(120s)
  code = each("queen", "17", "f-6d6f6f6e-z")
  expect send(handed_over(code, "castle lance")) == castle_lance_link
}

test "the same words in another order give another link and pattern" {
  set_time_limit(120s)
  address = send(handed_over("queen", "lance castle"))
  expect address != castle_lance_link
  expect ordered(open_tab(address, browser: "friend")) == "Order: straw A–E, L, N, S–T"
}

test "a bar with no color, or with gray, is refused with the reason, and nothing is copied" {
  set_time_limit(120s)
  tab = handed_over("knight", "")
  expect stars(tab) == "0 of 3 stars"
  expect_refusal(tab, "it has no color.")
  tab.click("Try again")
  play(tab, "moon noon moon")
  tab.click("Hand it over")
  expect_refusal(tab, "it has gray in it, which nobody orders.")
}

test "twelve words can be sent" {
  set_time_limit(120s)
  friend = open_tab(send(handed_over("knight", "fox ".repeat(11) + "by")), browser: "friend")
  expect ordered(friend) == "Order: straw B, Y; bronze F, O, X" and figures(friend)[1] == "18"
}

test "thirteen words can't be sent" {
  set_time_limit(120s)
  tab = handed_over("knight", "fox ".repeat(12) + "by")
  expect_refusal(tab, "it took too many words. An order has 12 at most.")
}

test "a bar with two flaws is refused for its gray before its words, and its words before the rag" {
  set_time_limit(120s)
  tab = handed_over("knight", "moon noon moon " + "fox ".repeat(10))
  expect figures(tab)[0] == "13"
  expect_refusal(tab, "it has gray in it, which nobody orders.")

  tab.click("Try again")
  play(tab, "no")
  wipe(tab, "M-P")
  play(tab, "moon " + "by ".repeat(11))
  tab.click("Hand it over")
  expect_refusal(tab, "it took too many words. An order has 12 at most.")
}

test "a wiped bar is refused if its colors took the rag, and is otherwise sent as its words" {
  set_time_limit(120s)
  tab = open_tab("/")
  play(tab, "no")
  wipe(tab, "M-P")
  play(tab, "moon")
  expect stars(tab) == "3 of 3 stars"
  expect_refusal(tab, "its colors took the rag. An order is made by words alone.")

  tab.visit("/?order=knight")
  play(tab, "castle")
  wipe(tab, "R-T")
  play(tab, "lance")
  tab.click("Hand it over")
  expect send(tab) == castle_lance_link
}

test "a friend's pattern is painted, and the verdict's buttons fit a phone" {
  set_time_limit(120s)
  tab = open_tab(castle_lance_link)
  wait(100ms)
  expect painted(tab, "#forge", area_of(tab, "#forge").order_row()) == "11111......111....11......"
  tab.resize(320, 700)
  play(tab, "castle lance")
  expect send(tab) == castle_lance_link and not tab.overflows_horizontally(css("html"))
}
