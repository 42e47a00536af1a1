// Where Next order leads, and that it opens that order as the book would.
import test_tabs { BrowserTab, css, open_tab, wait }
import ./playing {
  castle_lance_link, customer, figures, handed_over, pick, play, played, send, store_entries,
}
import ./shop/customers { Customer }

with test_tabs

test "stars go in the book, and the next order is the next one without any" {
  set_time_limit(120s)
  tab = open_tab("/?order=farmer")
  play(tab, "feeds")
  tab.click("Hand it over")
  pick(tab, "A telescope ring")
  play(tab, "moon")
  tab.click("Next order")
  expect customer(tab) == "The banker" and tab.is_focused("Word")

  tab.visit("/")
  expect customer(tab) == "The banker"
  tab.click("Order book")
  expect tab.texts(css("#total")) == ["4 of 36 stars"]
  expect [1, 2, 3].map(n => tab.count(css(".orders li:nth-child({n}) .earned"))) == [3, 1, 0]
}

test "once every customer has given a star, the next order is a walk-in" {
  set_time_limit(120s)
  tab = open_tab("/")
  store_entries(tab, Customer.all[1..].map(served => (served.name, `{"best":1}`)))
  play(tab, "moon")
  tab.click("Next order")
  expect customer(tab).starts_with("Walk-in no. ") and figures(tab)[0] == "0"
}

test "a scrapped order keeps its recipe hidden, and comes round again with its verdict" {
  set_time_limit(120s)
  tab = open_tab("/?order=farmer")
  play(tab, "zoo")
  tab.click("Hand it over")
  pick(tab, "A telescope ring")
  play(tab, "moon")
  tab.click("How the customer's bar was made")
  pick(tab, "A hay knife")
  expect tab.is_visible("One for the scrap bin") and tab.texts(css("#recipe li")) == []

  pick(tab, "A telescope ring")
  tab.click("Next order")
  expect customer(tab) == "The farmer" and tab.is_visible("One for the scrap bin")
  expect played(tab) == ["zoo"] and tab.texts(css("#recipe li")) == []
}

// The farmer has a scrapped bar, and Next order has just been pressed on the astronomer's verdict.
fn back_at_the_farmer() -> BrowserTab {
  tab = handed_over("farmer", "castle lance")
  tab.visit("/?order=astronomer")
  play(tab, "moon")
  tab.click("Next order")
  wait(1s)
  tab
}

test "Next order shows a scrapped bar's verdict, from which it can still be sent" {
  set_time_limit(120s)
  tab = back_at_the_farmer()
  expect tab.address() == "/?order=farmer" and played(tab) == ["castle", "lance"]
  expect tab.is_visible("One for the scrap bin") and send(tab) == castle_lance_link
  tab.click("Try again")
  expect figures(tab) == ["0", "2", "3"] and tab.is_focused("Word")
}

test "Next order goes on past a scrapped bar, and leaves it saved" {
  set_time_limit(120s)
  tab = back_at_the_farmer()
  tab.click("Next order")
  expect tab.address() == "/?order=banker" and played(tab) == [] and tab.is_focused("Word")
  tab.reload()
  tab.visit("/?order=farmer")
  expect played(tab) == ["castle", "lance"]
}
