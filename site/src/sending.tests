// Sending a bar to a friend, from one browser to another.
import test_tabs { BrowserTab, css, open_tab, wait }
import ./playing {
  advice, area_of, figures, painted, pick, play, played, stars, stars_in_book, stored_ledger, wipe,
}

with test_tabs

const moon = "/?order=f-6d6f6f6e-z"
const castle_lance = "/?order=f-636173746c65206c616e6365-z"

fn handed_over(code: Str, words: Str) -> BrowserTab {
  tab = open_tab("/?order={code}")
  play(tab, words)
  tab.click("Hand it over")
  tab
}

// The address of the link that's copied, without its origin.
fn send(tab: BrowserTab) -> Text {
  tab.click("Send as an order")
  expect tab.is_visible("Copied a link that opens your bar as an order.")
  link = tab.copied() else panic("nothing was copied")
  expect link.starts_with("http") and link.words().list().size == 1
  "/{link.cut_last('/').1 else panic("it has a path")}"
}

fn expect_refusal(tab: BrowserTab, reason: Str) {
  tab.set_clipboard("a shopping list")
  tab.click("Send as an order")
  expect tab.is_visible("This bar can't be sent, since {reason}")
  expect tab.copied() == "a shopping list"
}

fn ordered(tab: BrowserTab) -> Text { tab.name_of(css("#forge")).cut('.').0 }

test "a matched bar opens as a friend's piece with its own stars, and sending saves nothing" {
  set_time_limit(120s)
  sender = open_tab("/")
  play(sender, "moon")
  saved = stored_ledger(sender) else panic("nothing was saved")
  expect send(sender) == moon
  expect stored_ledger(sender) == saved and sender.address() == "/?order=astronomer"
  expect stars_in_book(sender)[0] == 3
  expect sender.is_visible("If you look, later bars on this order earn two stars at most.")

  friend = open_tab(moon, browser: "friend")
  expect friend.texts(css(".slip h2, .customer")) == ["A friend's piece", "— A fellow smith"]
  expect ordered(friend) == "Order: straw M; bronze N; purple O"
  expect figures(friend) == ["0", "2", "3"]
  play(friend, "moon")
  expect stars(friend) == "3 of 3 stars"
  friend.click("Order book")
  expect friend.texts(css("#total")) == ["0 of 36 stars"]
}

test "a scrapped bar's words are the friend's hints and customer's words, and aren't in the link" {
  set_time_limit(120s)
  sender = handed_over("knight", "castle lance")
  expect stars(sender) == "0 of 3 stars" and send(sender) == castle_lance
  expect sender.copied()?.lower_ascii().contains(each("castle", "lance")) == false

  friend = open_tab(castle_lance, browser: "friend")
  expect ordered(friend) == "Order: straw A–E, L–N, S–T" and figures(friend)[1] == "3"
  for word in ["castle", "lance"] {
    friend.click(css("#hint"))
    expect friend.value("Word") == word
    play(friend, word)
  }

  expect stars(friend) == "2 of 3 stars"
  friend.click("How the customer's bar was made")
  expect friend.texts(css("#recipe li")) == ["castle", "lance"]
  friend.click("Copy result")
  expect friend.copied()?.ends_with(castle_lance) == true

  // The help stays with that piece, and touches no other.
  friend.visit(moon)
  play(friend, "moon")
  expect stars(friend) == "3 of 3 stars"
}

test "the same play gives the same link on any order" {
  set_time_limit(120s)
  code = each("queen", "17", "f-6d6f6f6e-z")
  expect send(handed_over(code, "castle lance")) == castle_lance
}

test "the same words in another order give another link and pattern" {
  set_time_limit(120s)
  address = send(handed_over("queen", "lance castle"))
  expect address != castle_lance
  expect ordered(open_tab(address, browser: "friend")) == "Order: straw A–E, L, N, S–T"
}

test "a bar with no color, or with gray, is refused with the reason, and nothing is copied" {
  set_time_limit(120s)
  tab = handed_over("knight", "")
  expect stars(tab) == "0 of 3 stars"
  expect_refusal(tab, "it has no color.")
  tab.click("Try again")
  play(tab, "moon noon moon")
  tab.click("Hand it over")
  expect_refusal(tab, "it has gray in it, which nobody orders.")
}

test "twelve words can be sent" {
  set_time_limit(120s)
  friend = open_tab(send(handed_over("knight", "fox ".repeat(11) + "by")), browser: "friend")
  expect ordered(friend) == "Order: straw B, Y; bronze F, O, X" and figures(friend)[1] == "18"
}

test "thirteen words can't be sent" {
  set_time_limit(120s)
  tab = handed_over("knight", "fox ".repeat(12) + "by")
  expect_refusal(tab, "it took too many words. An order has 12 at most.")
}

test "a bar with two flaws is refused for its gray before its words, and its words before the rag" {
  set_time_limit(120s)
  tab = handed_over("knight", "moon noon moon " + "fox ".repeat(10))
  expect figures(tab)[0] == "13"
  expect_refusal(tab, "it has gray in it, which nobody orders.")

  tab.click("Try again")
  play(tab, "no")
  wipe(tab, "M-P")
  play(tab, "moon " + "by ".repeat(11))
  tab.click("Hand it over")
  expect_refusal(tab, "it took too many words. An order has 12 at most.")
}

test "a wiped bar is refused if its colors took the rag, and is otherwise sent as its words" {
  set_time_limit(120s)
  tab = open_tab("/")
  play(tab, "no")
  wipe(tab, "M-P")
  play(tab, "moon")
  expect stars(tab) == "3 of 3 stars"
  expect_refusal(tab, "its colors took the rag. An order is made by words alone.")

  tab.visit("/?order=knight")
  play(tab, "castle")
  wipe(tab, "R-T")
  play(tab, "lance")
  tab.click("Hand it over")
  expect send(tab) == castle_lance
}

test "a friend's pattern is painted, and the verdict's buttons fit a phone" {
  set_time_limit(120s)
  tab = open_tab(castle_lance)
  wait(100ms)
  expect painted(tab, "#forge", area_of(tab, "#forge").order_row()) == "11111......111....11......"
  tab.resize(320, 700)
  play(tab, "castle lance")
  expect send(tab) == castle_lance and not tab.overflows_horizontally(css("html"))
}

fn unfinished(tab: BrowserTab) -> List<Text> {
  tab.click("Order book")
  names = tab.texts(css("#unfinished button"))
  tab.click("Close")
  names
}

test "each friend's piece keeps its own bar, and has its own name in the book" {
  set_time_limit(120s)
  tab = open_tab(castle_lance)
  play(tab, "lance castle")
  expect advice(tab) == "Still needs heat: M." and figures(tab) == ["2", "3", "1"]
  tab.reload()
  expect played(tab) == ["lance", "castle"]
  tab.visit(moon)
  play(tab, "no")
  expect unfinished(tab) == ["A friend's piece no. 1", "A friend's piece no. 2"]

  tab.click("Order book")
  wait(1s)
  canvas = ".piece:last-child canvas"
  expect painted(tab, canvas, area_of(tab, canvas).whole_row()) == "............123..........."
  tab.click("A friend's piece no. 1")
  expect tab.address() == castle_lance and played(tab) == ["lance", "castle"]
  tab.click("Order book")
  tab.click("A friend's piece no. 2")
  expect tab.address() == moon and played(tab) == ["no"]
}

test "pieces with one pattern are told apart, and keep their numbers as others are finished" {
  set_time_limit(120s)
  mono = "/?order=f-6d6f6e6f-z"
  tab = open_tab(moon)
  for address in [moon, "/?order=17", mono] {
    tab.visit(address)
    play(tab, "no")
  }

  expect unfinished(tab) == ["A friend's piece no. 1", "Walk-in no. 17", "A friend's piece no. 2"]
  tab.visit(moon)
  tab.click("Hand it over")
  expect unfinished(tab) == ["Walk-in no. 17", "A friend's piece no. 2"]
}

test "a finished piece keeps its number, and is listed under it again after Try again" {
  set_time_limit(120s)
  tab = open_tab(moon)
  play(tab, "moon")
  tab.visit("/?order=f-66656564-z")
  tab.visit(moon)
  expect unfinished(tab) == ["A friend's piece no. 2"]
  tab.click("Try again")
  expect unfinished(tab) == ["A friend's piece no. 1", "A friend's piece no. 2"]
}

const no_order = "That link names no order."

test "a link that names no order says so, and opens the first order" {
  set_time_limit(120s)
  cut_short = castle_lance.first_bytes(castle_lance.size - 1)
  tab = open_tab(each("/?order=nonsense", cut_short, "/?order=f", "/?order="))
  expect tab.is_visible(no_order) and tab.texts(css(".customer")) == ["— The astronomer"]
}

test "a link that names no order opens the latest one, even at its verdict, and saves nothing" {
  set_time_limit(120s)
  tab = open_tab(moon)
  play(tab, "moon")
  saved = stored_ledger(tab)
  tab.visit("/?order=nonsense")
  wait(1m)
  expect tab.is_visible(no_order) and tab.texts(css(".slip h2")) == ["A friend's piece"]
  expect tab.is_visible("A masterwork") and stored_ledger(tab) == saved
  tab.click("Dismiss")
  wait(1s)
  expect not tab.is_visible(no_order)
}

test "an address with no order, or with a good one, opens with no such message" {
  set_time_limit(120s)
  (address, customer) = each(
    ("/", "The astronomer"),
    ("/?from=ann", "The astronomer"),
    ("/?order=knight", "The knight"),
    ("/?order=17", "Walk-in no. 17"),
    ("/?order=2027-01-08", "The guild, 2027-01-08"),
    (castle_lance, "A fellow smith"),
  )
  tab = open_tab(address)
  expect not tab.is_visible(no_order) and tab.texts(css(".customer")) == ["— {customer}"]
}

test "a day's link that's cut short to its year opens that walk-in, with no notice or save" {
  set_time_limit(120s)
  tab = open_tab("/?order=2027")
  expect tab.texts(css(".slip h2, .customer")) == ["A belt buckle", "— Walk-in no. 2027"]
  expect figures(tab) == ["0", "6", "14"]
  expect not tab.is_visible(no_order) and tab.stored_keys(:local) == []
}

// The farmer has a scrapped bar, and Next order has just been pressed on the astronomer's verdict.
fn back_at_the_farmer() -> BrowserTab {
  tab = handed_over("farmer", "castle lance")
  tab.visit("/?order=astronomer")
  play(tab, "moon")
  tab.click("Next order")
  wait(1s)
  tab
}

test "Next order shows a scrapped bar's verdict, from which it can still be sent" {
  set_time_limit(120s)
  tab = back_at_the_farmer()
  expect tab.address() == "/?order=farmer" and played(tab) == ["castle", "lance"]
  expect tab.is_visible("One for the scrap bin") and send(tab) == castle_lance
  tab.click("Try again")
  expect figures(tab) == ["0", "2", "3"] and tab.is_focused("Word")
}

test "Next order goes on past a scrapped bar, and leaves it saved" {
  set_time_limit(120s)
  tab = back_at_the_farmer()
  tab.click("Next order")
  expect tab.address() == "/?order=banker" and played(tab) == [] and tab.is_focused("Word")
  tab.reload()
  tab.visit("/?order=farmer")
  expect played(tab) == ["castle", "lance"]
}

test "a friend's piece with a fresh bar stays in the book until it's matched" {
  set_time_limit(120s)
  tab = open_tab(moon)
  play(tab, "lance")
  tab.click("Fresh bar")
  pick(tab, "A hay knife")
  expect unfinished(tab) == ["A friend's piece no. 1"]
  tab.click("Order book")
  tab.click("A friend's piece no. 1")
  expect tab.address() == moon and figures(tab) == ["0", "2", "3"]
  play(tab, "moon")
  expect stars(tab) == "3 of 3 stars" and unfinished(tab) == []
}

test "a friend's piece that was only opened is in the book until it's handed over, unlike a walk-in" {
  set_time_limit(120s)
  tab = open_tab(moon)
  pick(tab, "A hay knife")
  expect unfinished(tab) == ["A friend's piece no. 1"]
  tab.reload()
  tab.click("Order book")
  tab.click("A friend's piece no. 1")
  wait(1s)
  tab.click("Hand it over")
  expect unfinished(tab) == []

  tab.visit(each("/?order=17", "/?order=2027-01-08"))
  pick(tab, "A hay knife")
  expect unfinished(tab) == []
}

test "opening a friend's link makes it the latest order, and opening any other link doesn't" {
  set_time_limit(120s)
  tab = open_tab("/?order=knight")
  play(tab, "castle")
  for address in [moon, "/?order=17", "/?order=2027-01-08", "/?order=queen", "/"] {
    tab.visit(address)
  }

  expect tab.texts(css(".slip h2")) == ["A friend's piece"]
}
