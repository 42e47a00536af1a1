import test_tabs { css, open_tab, role, wait }
import ./playing { advice, area_of, customer, figures, mark, painted, play, played, verdict }

with test_tabs

test "the page opens on the first order, with a bare bar" {
  set_time_limit(120s)
  tab = open_tab("/")
  wait(100ms)
  area = area_of(tab, "#forge")
  expect painted(tab, "#forge", area.order_row()) == "............123..........."
  expect painted(tab, "#forge", area.bar_row()) == ".........................."
  expect figures(tab) == ["0", "2", "3"]
  expect advice(tab) == "Still needs heat: M–O."
  expect tab.is_focused("Word")
}

test "the example in README.md plays as it's shown" {
  set_time_limit(120s)
  tab = open_tab("/")
  expect customer(tab) == "The astronomer" and tab.is_visible("A telescope ring")
  expect figures(tab)[1] == "2"
  play(tab, "no")
  expect tab.name_of(css("#forge")) == "Order: straw M; bronze N; purple O. Yours: straw N–O."
  tab.type("Word", "moon")
  expect advice(tab) == "Careful: MOON would overheat M–P."
  mark(tab, "M-P")
  expect advice(tab) == "With M–P wiped, MOON would finish the order!"
  tab.click("Fire")
  wait(4s)
  expect verdict(tab) == ["3 of 3 stars", "A masterwork", "Every color matches, in 2 words."]
}

test "words color their own letters, and a fresh bar starts over" {
  set_time_limit(120s)
  tab = open_tab("/")
  play(tab, "Feed assesses")
  row = area_of(tab, "#forge").bar_row()
  expect painted(tab, "#forge", row) == "1..242...........252......"
  expect figures(tab) == ["2", "2", "10"]
  expect played(tab) == ["feed", "assesses"]
  expect advice(tab) == "Overheated for good: A, D–F, R–T. Carry on, or take a fresh bar."
  expect tab.name_of(css("#forge"))
    == "Order: straw M; bronze N; purple O. Yours: straw A; bronze D, F, R, T; blue E; gray S."

  tab.click("Fresh bar")
  wait(100ms)
  expect painted(tab, "#forge", row) == ".........................."
  expect figures(tab) == ["0", "2", "3"] and tab.is_focused("Word")
}

test "text that isn't a listed word is explained, kept for mending, and costs nothing" {
  tab = open_tab("/")
  tab.click("Fire")
  expect advice(tab) == "Type a word first."
  play(tab, "café")
  expect advice(tab) == "Use one word, with only the letters A to Z."
  play(tab, "mnoo")
  expect advice(tab) == "“mnoo” isn't on the smithy's word list."
  expect tab.value("Word") == "mnoo" and figures(tab) == ["0", "2", "3"]
}

test "COOLED is accepted, and COOLLED isn't" {
  tab = open_tab("/")
  play(tab, "cooled coolled")
  expect tab.name_of(css("#forge")).ends_with("Yours: straw C, E, L; bronze D, O.")
  expect advice(tab) == "“coolled” isn't on the smithy's word list." and figures(tab)[0] == "1"
}

test "a typed word is forecast, and changes nothing until it's fired" {
  set_time_limit(120s)
  tab = open_tab("/")
  tab.type("Word", "mom")
  expect advice(tab) == "Careful: MOM would overheat M."
  tab.type("Word", "moo")
  expect advice(tab) == "MOO would finish M."
  tab.type("Word", "no")
  expect advice(tab) == "NO would warm the bar, but finish no letter."
  tab.type("Word", " Moon ")
  expect advice(tab) == "MOON would finish the order!"
  wait(100ms)
  expect painted(tab, "#forge", area_of(tab, "#forge").bar_row()) == ".........................."
  expect figures(tab) == ["0", "2", "3"]
}

test "the bar colors a letter at a time, and a fresh bar stops the torch" {
  set_time_limit(120s)
  tab = open_tab("/")
  row = area_of(tab, "#forge").bar_row()
  tab.type("Word", "zebra")
  tab.press("enter")
  wait(570ms)
  expect painted(tab, "#forge", row) == "....1....................1"

  tab.click("Fresh bar")
  wait(600ms)
  expect painted(tab, "#forge", row) == ".........................."
}

test "a second word's firing starts from the colors and the heat that the first left" {
  set_time_limit(120s)
  tab = open_tab("/")
  play(tab, "feed")
  row = area_of(tab, "#forge").bar_row()
  tab.set_frame_rate(20)
  tab.type("Word", "feed")
  tab.press("enter")
  wait(50ms)
  expect painted(tab, "#forge", row) == "...232...................."

  // The torch has finished, and the bar is still cooling.
  wait(1400ms)
  expect painted(tab, "#forge", row) == "...343...................."
}

test "with reduced motion, a word's colors appear at once" {
  set_time_limit(120s)
  tab = open_tab("/")
  tab.set_reduced_motion(true)
  tab.type("Word", "zebra")
  tab.press("enter")
  wait(50ms)
  expect painted(tab, "#forge", area_of(tab, "#forge").bar_row()) == "11..1............1.......1"
}

test "listed words are offered while typing, and picking one doesn't fire it" {
  tab = open_tab("/")
  tab.type("Word", "quen")
  expect tab.texts(css(".completions [role=option]"))
    == ["quench", "quenched", "quenches", "quenching"]
  tab.press("down")
  tab.press("enter")
  expect tab.value("Word") == "quench" and figures(tab)[0] == "0"
  tab.press("enter")
  expect played(tab) == ["quench"]
}

test "a new player is told what to do, until they've earned a star" {
  tab = open_tab("/")
  expect tab.is_visible(css(".welcome"))
  tab.click("How to play")
  expect tab.has_text(
    role(:dialog),
    "straw at 25, bronze at 45, purple at 65, blue at 85, gray at 115.",
  )
  expect tab.has_text(role(:dialog), "wipe up to 5 letters in a row.")
  expect tab.has_text(role(:dialog), "Each bar has 3 wipes,")
  expect tab.has_text(role(:dialog), "Send as an order copies a link")
  tab.click("Close")
  play(tab, "moon")
  tab.click("Next order")
  expect not tab.is_visible(css(".welcome"))
}

test "the page fits a phone, and the offered words leave the forge and the rag in view" {
  tab = open_tab("/?order=queen")
  tab.resize(360, 800)
  tab.type("Word", "inter")
  wait(500ms)
  expect not tab.overflows_horizontally(css("html"))
  expect not tab.bounding_box(css(".completions")).overlaps(tab.bounding_box(css("#forge")))
  expect not tab.bounding_box(css(".completions")).overlaps(tab.bounding_box(css(".rag")))
}

test "nothing that a person does at random breaks the page" {
  set_time_limit(120s)
  tab = open_tab("/")
  tab.set_frame_rate(2)
  tab.run_random_steps(60)
}
