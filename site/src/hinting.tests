// What Hint offers and costs, and then what the page shows and does while it's searching.
import codec
import test_tabs { BrowserTab, css, open_tab, wait }
import ./playing {
  advice, follow_hints, is_marked, mark, pick, play, played, stars, stars_in_book, store_ledger,
  stored_ledger, take_hint, verdict, wipe,
}

with test_tabs

test "a hint fills the field, and costs the third star even after a reload" {
  set_time_limit(120s)
  tab = open_tab("/")
  tab.click(css("#hint"))
  expect tab.value("Word") == "moon" and tab.is_focused("Word")
  tab.reload()
  play(tab, "moon")
  expect verdict(tab) == [
    "2 of 3 stars",
    "A perfect match",
    "Every color matches, in 1 word. The third star is gone, since this order has had help.",
  ]
}

test "a hint that can't be given is free" {
  tab = open_tab("/")
  play(tab, "moons")
  tab.click(css("#hint"))
  expect tab.is_visible(
    "No way to a perfect match was found: a letter is overheated. Try a fresh bar."
  )
  expect tab.is_visible("(costs the third star)")
}

test "a hint with no way to a match offers nothing and is free, and says why" {
  set_time_limit(120s)
  tab = open_tab("/")
  play(tab, "no")
  for letter in ["L", "Q", "N"] { wipe(tab, letter) }
  take_hint(tab)
  expect tab.value("Word") == ""
  expect advice(tab) == "No way to a perfect match was found. Asking cost nothing."
  tab.click("Fresh bar")
  play(tab, "zoo")
  tab.click(css("#hint"))
  expect tab.value("Word") == ""
  expect advice(tab)
    == "No way to a perfect match was found: a letter is overheated. Try a fresh bar."
  tab.click("Fresh bar")
  play(tab, "moon")
  expect stars(tab) == "3 of 3 stars"
}

test "a hint stays with its order through a fresh bar and a reload, and touches no other" {
  set_time_limit(120s)
  tab = open_tab("/")
  expect tab.is_disabled("Fresh bar")
  tab.click(css("#hint"))
  tab.click("Fresh bar")
  tab.reload()
  play(tab, "moon")
  expect stars(tab) == "2 of 3 stars"
  tab.click("Copy result")
  expect tab.copied()?.starts_with("Tempering the Alphabet ★★☆") == true

  tab.click("Next order")
  play(tab, "feed")
  expect stars(tab) == "3 of 3 stars" and stars_in_book(tab)[..2] == [2, 3]
}

test "hints alone finish a bar that has left the customer's words, even with reloads" {
  set_time_limit(120s)
  (code, start) = each(("clockmaker", "colon"), ("barber", "snips mortar"))
  tab = open_tab("/?order={code}")
  play(tab, start)
  while tab.is_visible(css("#hint")) {
    take_hint(tab)
    offered = tab.value("Word")
    expect offered != ""
    tab.reload()
    play(tab, offered)
  }

  expect verdict(tab)[..2] == ["2 of 3 stars", "A perfect match"]
}

test "a hint marks its wipe, which is carried out by Wipe or by Fire" {
  set_time_limit(120s)
  tab = open_tab("/")
  play(tab, "no")
  take_hint(tab)
  expect advice(tab) == "With P wiped, MOO would finish the order!"
  tab.click(each("Wipe", "Fire", "Clear the mark"))
  tab.reload()
  follow_hints(tab)
  expect stars(tab) == "2 of 3 stars" and played(tab) == ["no", "wipe P", "moo"]
}

test "a hint with no wipe clears the mark, and hints make up for a wipe that they didn't offer" {
  set_time_limit(120s)
  tab = open_tab("/?order=clockmaker")
  play(tab, "clock")
  mark(tab, "N-O")
  tab.click(css("#hint"))
  expect tab.value("Word") == "noon" and not is_marked(tab)
  wipe(tab, "N-O")
  follow_hints(tab)
  expect stars(tab) == "2 of 3 stars" and played(tab) == ["clock", "wipe N–O", "coo", "noon"]
}

const looking = "Looking for a way…"

test "a slow hint shows that it's looking, and an Enter meanwhile doesn't fire it" {
  set_time_limit(240s)
  words = "coercing panned prevailing trawlers funky whooped wonky fulfillment detest confiding "
    + "investments hooded"
  tab = open_tab("/?order=f-{codec.hex(words)}-z")
  play(tab, "knaves sun")
  tab.click(css("#hint"))
  expect advice(tab) == looking
  tab.press("enter")
  expect advice(tab) == looking and tab.value("Word") == ""
  wait(1s)
  expect tab.value("Word") == "demonstrations" and played(tab) == ["knaves", "sun"]
}

test "Hint shows that it's looking exactly when it has to search, and is charged only as it answers" {
  set_time_limit(120s)
  (code, words, searches, offered) = each(
    ("knight", "", false, "castle"),
    ("knight", "castle", false, "lance"),
    ("astronomer", "zoo", false, ""),
    ("astronomer", "no", true, "moo"),
    ("2027-01-08", "needs", true, "cruel"),
  )
  tab = open_tab("/?order={code}")
  play(tab, words)
  tab.click(css("#hint"))
  expect (advice(tab) == looking) == searches
  if searches {
    expect tab.value("Word") == "" and not tab.is_visible(css("#helped"))
    wait(1s)
  }

  expect tab.value("Word") == offered and tab.is_visible(css("#helped")) == (offered != "")

  // A way that's been found is kept to, with no more searching.
  tab.click(css("#hint"))
  expect advice(tab) != looking and tab.value("Word") == offered
}

// Starts a search whose answer would be to wipe P and fire MOO.
fn searching() -> BrowserTab {
  tab = open_tab("/")
  play(tab, "no")
  tab.click(css("#hint"))
  expect advice(tab) == looking
  tab
}

test "a press that changes nothing leaves the search going, and plays none of its answer" {
  set_time_limit(120s)
  tab = searching()
  tab.press_in(each("Word", "Fire", "Wipe", "Clear the mark", css("#hint")), "enter")
  expect advice(tab) == looking
  wait(1s)
  expect advice(tab) == "With P wiped, MOO would finish the order!" and played(tab) == ["no"]
}

test "a mark that's made during a search leaves it going, and gives way to the hint's own" {
  set_time_limit(120s)
  tab = searching()
  mark(tab, "A-C")
  expect advice(tab) == looking
  wait(1s)
  expect tab.value("Word") == "moo" and played(tab) == ["no"]
  expect tab.texts(css(".rag option:checked")) == ["P", "P"]
  expect advice(tab) == "With P wiped, MOO would finish the order!"
  expect stored_ledger(tab)?.contains(`"way":["wipe P-P","moo"]`) == true
}

type Meanwhile =
  | typing
  | word
  | wipe
  | fresh_bar
  | hand_over
  | other_order
  | other_tab
  | missed_save

test "a move during a search is made as usual, and calls the hint off at no cost" {
  set_time_limit(240s)
  (tab, move) = (searching(), each(Meanwhile.all))
  match move {
    :typing => tab.type("Word", "to")
    :word => play(tab, "to")
    :wipe => wipe(tab, "L")
    :fresh_bar => tab.click("Fresh bar")
    :hand_over => tab.click("Hand it over")
    :other_order => pick(tab, "A hay knife")
    :other_tab | :missed_save => store_ledger(
      tab,
      `{"entries":{"astronomer":{"played":["no","wipe L-L"]}}}`,
      is_heard: move == :other_tab,
    )
  }

  wait(1s)
  expect played(tab).join(" ") == match move {
    :typing | :hand_over => "no"
    :word => "no to"
    :wipe | :other_tab | :missed_save => "no wipe L"
    :fresh_bar | :other_order => ""
  }

  expect stored_ledger(tab)?.contains(`"was_hinted":true`) == false
  expect tab.is_visible("One for the scrap bin") == (move == :hand_over)
  if move != :hand_over {
    expect tab.value("Word") == (if move == :typing { "to" } else { "" }) and not is_marked(tab)
    expect advice(tab) != looking and not advice(tab).starts_with("No way")
  }
}
