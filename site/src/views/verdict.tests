import test_tabs { css, open_tab, wait }
import ../playing { area_of, figures, painted, play, played, stars, stars_in_book, verdict, wipe }

with test_tabs

test "a match ends the job by itself, and a word typed after it is ignored" {
  tab = open_tab("/")
  play(tab, "mono zebra")
  expect verdict(tab) == ["3 of 3 stars", "A masterwork", "Every color matches, in 1 word."]
  expect figures(tab) == ["1", "2", "0"]
  expect played(tab) == ["mono"] and tab.count(css("#tally")) == 0
  expect tab.texts(css("#recipe li")) == []
  tab.click("How the customer's bar was made")
  expect tab.texts(css("#recipe li")) == ["moon"]
}

test "handing over a flawed bar lays it beside the customer's, and names its faults" {
  set_time_limit(120s)
  tab = open_tab("/")
  play(tab, "mom")
  tab.click("Hand it over")
  wait(1s)
  expect verdict(tab) == ["0 of 3 stars", "One for the scrap bin", "Overheated: M. Too pale: N–O."]
  area = area_of(tab, "#counter")
  expect painted(tab, "#counter", area.sample_row()) == "............123..........."
  expect painted(tab, "#counter", area.made_row()) == "............211..........."

  tab.click("Try again")
  expect figures(tab) == ["0", "2", "3"] and tab.is_focused("Word")
}

test "a near miss earns a star, even if it's handed over while the torch is lit" {
  tab = open_tab("/")
  tab.type("Word", "moons")
  tab.press("enter")
  tab.click("Hand it over")
  expect verdict(tab) == ["1 of 3 stars", "Near enough to sell", "Overheated: S."]
}

test "the copied result has the player's bar and a link, and none of the words" {
  tab = open_tab("/")
  play(tab, "moons")
  tab.click("Hand it over")
  tab.click("Copy result")
  lines = (tab.copied() else panic("nothing was copied")).lines()
  expect lines[..3] == [
    "Tempering the Alphabet ★☆☆ 1 word, par 2",
    "⬜⬜⬜⬜⬜⬜⬜⬜⬜⬜⬜⬜🟨",
    "🟫🟪⬜⬜⬜🟨⬜⬜⬜⬜⬜⬜⬜",
  ]
  expect lines.size == 4 and lines[3].ends_with("/?order=astronomer")
}

test "opening the customer's words costs a later bar its third star, in any tab" {
  set_time_limit(120s)
  (opens_words, earned) = each((true, "2 of 3 stars"), (false, "3 of 3 stars"))
  tab = open_tab("/?order=2027-01-08")
  play(tab, "cell")
  tab.click("Hand it over")
  if opens_words { tab.click("How the customer's bar was made") }
  tab.click("Try again")
  second = open_tab("/?order=2027-01-08")
  play(second, "cell crust descend")
  expect stars(second) == earned
}

test "the bar that was finished before the customer's words were opened keeps its grade" {
  set_time_limit(120s)
  tab = open_tab("/?order=farmer")
  play(tab, "feed")
  tab.click("How the customer's bar was made")
  tab.reload()
  expect stars(tab) == "3 of 3 stars"
  tab.click("Try again")
  play(tab, "feed")
  expect stars(tab) == "2 of 3 stars" and stars_in_book(tab)[..2] == [0, 3]
}

test "the price of the customer's words is given first, and the lost star shows while playing" {
  tab = open_tab("/")
  gone = "The third star is gone, since this order has had help."
  play(tab, "no")
  expect not tab.is_visible(gone)
  tab.click("Hand it over")
  expect tab.is_visible("If you look, later bars on this order earn two stars at most.")
  tab.click("How the customer's bar was made")
  expect tab.is_visible("This order has had help, so later bars on it earn two stars at most.")
  tab.click("Try again")
  expect tab.is_visible(gone) and not tab.is_visible("(costs the third star)")
  notice = tab.bounding_box(css("#helped"))
  expect notice.y + notice.height <= 800.0  // It's in view without scrolling.
  tab.click("How to play")
  expect tab.has_text(css("dialog"), "earns two stars at most, even a fresh one.")
}

test "the verdict and the copied result count the wipes, and the copy doesn't say where they were" {
  set_time_limit(120s)
  (wipes, earned, tally) =
    each(("M-P", "★★★", "2 words, 1 wipe, par 2"), ("M N-O", "★☆☆", "2 words, 2 wipes, par 2"))
  tab = open_tab("/")
  play(tab, "no")
  for letters in wipes.words() { wipe(tab, letters) }
  play(tab, "moon")
  if tab.is_visible("Hand it over") { tab.click("Hand it over") }
  expect tab.texts(css("#tally")) == [tally]
  tab.click("Copy result")
  lines = (tab.copied() else panic("nothing was copied")).lines()
  expect lines[0] == "Tempering the Alphabet {earned} {tally}"
  expect lines[1..3].all(line => line.char_count() == 13)
  expect lines.size == 4 and lines[3].ends_with("/?order=astronomer")
}
