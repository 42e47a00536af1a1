// The page's address, and the order that a link opens.
import test_tabs { css, open_blank_tab, open_tab, wait }
import ./playing {
  advice, area_of, castle_lance_link, customer, figures, moon_link, painted, play, played,
  store_ledger, stored_ledger,
}

with test_tabs

test "a reload stays on its own order, though another tab has worked on a different one" {
  set_time_limit(120s)
  tab = open_tab("/")
  play(tab, "moo")
  play(open_tab("/?order=queen"), "to")
  tab.reload()
  expect played(tab) == ["moo"]
}

test "however a tab was opened, its address names its order after any move" {
  set_time_limit(120s)
  tab = open_blank_tab()
  store_ledger(tab, `{"entries":{"3":{"played":["station"]}},"latest":"3"}`)
  tab.visit(each("/", "/?order=plumber"))
  tab.type("Word", "to")
  tab.click(each("Fire", css("#hint"), "Fresh bar", "Hand it over"))
  expect tab.address() == "/?order=3"
}

test "a walk-in's address gives a friend the same order" {
  set_time_limit(120s)
  tab = open_tab("/")
  tab.click("Order book")
  tab.click("Serve a walk-in")
  friend = open_tab(tab.address(), browser: "friend")
  expect customer(tab).starts_with("Walk-in no. ")
  expect customer(friend) == customer(tab) and advice(friend) == advice(tab)
}

// The page runs as JavaScript, and the tests in ticket.tests don't.
test "a link that's been shared still opens its pattern" {
  set_time_limit(120s)
  (code, pattern) =
    each(("2027-01-08", "..344......2.1...1221....."), ("9999", "..11221.1...143....11....."))
  tab = open_tab("/?order={code}")
  wait(100ms)
  expect painted(tab, "#forge", area_of(tab, "#forge").order_row()) == pattern
}

test "opening a friend's link makes it the latest order, and opening any other link doesn't" {
  set_time_limit(120s)
  tab = open_tab("/?order=knight")
  play(tab, "castle")
  for address in [moon_link, "/?order=17", "/?order=2027-01-08", "/?order=queen", "/"] {
    tab.visit(address)
  }

  expect tab.texts(css(".slip h2")) == ["A friend's piece"]
}

const no_order = "That link names no order."

test "a link that names no order says so, and opens the first order" {
  set_time_limit(120s)
  cut_short = castle_lance_link.first_bytes(castle_lance_link.size - 1)
  tab = open_tab(each("/?order=nonsense", "/?order=plumber", cut_short, "/?order=f", "/?order="))
  expect tab.is_visible(no_order) and tab.texts(css(".customer")) == ["— The astronomer"]
}

test "a link that names no order opens the latest one, even at its verdict, and saves nothing" {
  set_time_limit(120s)
  tab = open_tab(moon_link)
  play(tab, "moon")
  saved = stored_ledger(tab)
  tab.visit("/?order=nonsense")
  wait(1m)
  expect tab.is_visible(no_order) and tab.texts(css(".slip h2")) == ["A friend's piece"]
  expect tab.is_visible("A masterwork") and stored_ledger(tab) == saved
  tab.click("Dismiss")
  wait(1s)
  expect not tab.is_visible(no_order)
}

test "an address with no order, or with a good one, opens with no such message" {
  set_time_limit(120s)
  (address, name) = each(
    ("/", "The astronomer"),
    ("/?from=ann", "The astronomer"),
    ("/?order=knight", "The knight"),
    ("/?order=17", "Walk-in no. 17"),
    ("/?order=2027-01-08", "The guild, 2027-01-08"),
    (castle_lance_link, "A fellow smith"),
  )
  tab = open_tab(address)
  expect not tab.is_visible(no_order) and tab.texts(css(".customer")) == ["— {name}"]
}

test "a day's link that's cut short to its year opens that walk-in, with no notice or save" {
  set_time_limit(120s)
  tab = open_tab("/?order=2027")
  expect tab.texts(css(".slip h2, .customer")) == ["A belt buckle", "— Walk-in no. 2027"]
  expect figures(tab) == ["0", "6", "14"]
  expect not tab.is_visible(no_order) and tab.stored_keys(:local) == []
}
