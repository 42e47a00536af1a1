import test_tabs { BrowserTab, css, open_tab, wait }
import ../playing { advice, area_of, figures, painted, play }

with test_tabs

fn verdict(tab: BrowserTab) -> List<Text> {
  [tab.name_of(css(".verdict .stars"))] + tab.texts(css(".verdict h2, #appraisal"))
}

test "a match ends the job by itself, and a word typed after it is ignored" {
  tab = open_tab("/")
  play(tab, "mono zebra")
  expect verdict(tab) == ["3 of 3 stars", "A masterwork", "Every color matches, in 1 word."]
  expect figures(tab) == ["1", "2", "0"]
  expect tab.texts(css("#played li")) == ["mono"]
  expect tab.texts(css("#recipe li")) == []
  tab.click("How the customer's bar was made")
  expect tab.texts(css("#recipe li")) == ["moon"]
}

test "handing over a flawed bar lays it beside the customer's, and names its faults" {
  set_time_limit(120s)
  tab = open_tab("/")
  expect tab.is_disabled("Hand it over")
  play(tab, "mom")
  tab.click("Hand it over")
  wait(1s)
  expect verdict(tab) == ["0 of 3 stars", "One for the scrap bin", "Overheated: M. Too pale: N–O."]
  area = area_of(tab, "#counter")
  expect painted(tab, "#counter", area.sample_row()) == "............123..........."
  expect painted(tab, "#counter", area.made_row()) == "............211..........."

  tab.click("Try again")
  expect figures(tab) == ["0", "2", "3"] and tab.is_focused("Word")
}

test "a near miss earns a star, even if it's handed over while the torch is lit" {
  tab = open_tab("/")
  tab.type("Word", "moons")
  tab.press("enter")
  tab.click("Hand it over")
  expect verdict(tab) == ["1 of 3 stars", "Near enough to sell", "Overheated: S."]
}

test "a hint fills the field, and costs the third star even after a reload" {
  set_time_limit(120s)
  tab = open_tab("/")
  tab.click(css("#hint"))
  expect tab.value("Word") == "moon" and tab.is_focused("Word")
  tab.reload()
  play(tab, "moon")
  expect verdict(tab) == [
    "2 of 3 stars",
    "A perfect match",
    "Every color matches, in 1 word. The third star takes 2 or fewer, with no hints.",
  ]
}

test "a hint that can't be given is free" {
  tab = open_tab("/")
  play(tab, "moons")
  tab.click(css("#hint"))
  expect tab.is_visible("No one word gets closer without doing harm. Try a fresh bar.")
  expect tab.is_visible("(costs the third star)")
}

test "the copied result has the player's bar and a link, and none of the words" {
  tab = open_tab("/")
  play(tab, "moons")
  tab.click("Hand it over")
  tab.click("Copy result")
  lines = (tab.copied() else panic("nothing was copied")).lines()
  expect lines[..3] == [
    "Tempering the Alphabet ★☆☆ 1 word, par 2",
    "⬜⬜⬜⬜⬜⬜⬜⬜⬜⬜⬜⬜🟨",
    "🟫🟪⬜⬜⬜🟨⬜⬜⬜⬜⬜⬜⬜",
  ]
  expect lines.size == 4 and lines[3].ends_with("/?order=astronomer")
}

test "a fresh bar forgets a hint, even if no word was fired" {
  set_time_limit(120s)
  tab = open_tab("/")
  expect tab.is_disabled("Fresh bar")
  tab.click(css("#hint"))
  tab.click("Fresh bar")
  play(tab, "moon")
  expect verdict(tab)[0] == "3 of 3 stars"
}

test "a hint doesn't tell the player to scrap a bar that can still be matched" {
  set_time_limit(120s)
  tab = open_tab("/?order=barber")
  play(tab, "snips mortar")
  tab.click(css("#hint"))
  said = advice(tab)
  play(tab, "rip roar")
  expect verdict(tab)[0] == "3 of 3 stars"
  expect said == "No one word gets closer without doing harm, but two in a row might."
}
