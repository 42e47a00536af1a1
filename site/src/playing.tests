// Steps and questions that the page tests share.
import json
import test_tabs { BrowserTab, TestColor, becomes_true, css, open_tab, wait }
import ./paint/color
import ./paint/layout { Area, Row }
import ./rules/temper { Temper }

// The links to the friend's piece that MOON makes, and to the one that CASTLE and LANCE make.
pub const moon_link = "/?order=f-6d6f6f6e-z"
pub const castle_lance_link = "/?order=f-636173746c65206c616e6365-z"

// Fires the words without a pause, and then waits for the torch to finish.
pub fn play(tab: BrowserTab, words: Str) {
  tab.set_frame_rate(2)
  for word in words.words() {
    tab.type("Word", word)
    tab.press("enter")
  }

  wait(4s)
}

// Presses Hint, and waits for any search.
pub fn take_hint(tab: BrowserTab) {
  tab.click(css("#hint"))
  expect becomes_true(2s, () => advice(tab) != "Looking for a way…")
}

// Fires each hint until the bar is finished.
pub fn follow_hints(tab: BrowserTab) {
  tab.set_reduced_motion(true)
  while tab.is_visible(css("#hint")) {
    take_hint(tab)
    expect tab.value("Word") != ""
    tab.click("Fire")
  }
}

// Marks a stretch such as "M-P" or "P".
pub fn mark(tab: BrowserTab, letters: Str) {
  (from, to) = letters.cut('-')
  tab.type("Mark from", from)
  tab.type("Mark to", to else from)
}

pub fn wipe(tab: BrowserTab, letters: Str) {
  mark(tab, letters)
  tab.click("Wipe")
}

// Opens an order, fires the words, and hands the bar over.
pub fn handed_over(code: Str, words: Str) -> BrowserTab {
  tab = open_tab("/?order={code}")
  play(tab, words)
  tab.click("Hand it over")
  tab
}

// Presses Send as an order, and returns the link that's copied, without its origin.
pub fn send(tab: BrowserTab) -> Text {
  tab.click("Send as an order")
  expect tab.is_visible("Copied a link that opens your bar as an order.")
  link = tab.copied() else panic("nothing was copied")
  expect link.starts_with("http") and link.words().list().size == 1
  "/{link.cut_last('/').1 else panic("it has a path")}"
}

// Opens the book, and picks the customer's card that shows this item.
pub fn pick(tab: BrowserTab, item: Str) {
  tab.click("Order book")
  tab.click(css(".order strong", text: item))
}

// Replaces what the browser has saved, as another tab would. The page misses a save that it
// hasn't heard.
pub fn store_ledger(tab: BrowserTab, text: Str, is_heard: Bool = true) {
  tab.store(:local, "ledger", text, is_heard: is_heard)
}

// Stores a ledger of just these entries, each of which is an order's code and its JSON.
pub fn store_entries(tab: BrowserTab, entries: [(Text, Text)]) {
  members = entries.map(((code, entry)) => "{json.quote(code)}:{entry}")
  store_ledger(tab, `{"entries":{` + members.join(",") + "}}")
}

pub fn stored_ledger(tab: BrowserTab) -> Text? { tab.stored(:local, "ledger") }

pub fn is_marked(tab: BrowserTab) -> Bool {
  tab.value("Mark from") != "" or tab.value("Mark to") != ""
}

pub fn wipes_left(tab: BrowserTab) -> Text { tab.texts(css("#wipes-left")).join("") }

pub fn played(tab: BrowserTab) -> List<Text> { tab.texts(css("#played li")) }

pub fn advice(tab: BrowserTab) -> Text { tab.texts(css("#advice")).join("") }

pub fn customer(tab: BrowserTab) -> Text { tab.texts(css(".customer")).join("").replace("— ", "") }

// The words played, the par, and how many letters are off.
pub fn figures(tab: BrowserTab) -> List<Text> { tab.texts(css(".slip dd")) }

// The verdict's stars, as in "2 of 3 stars".
pub fn stars(tab: BrowserTab) -> Text { tab.name_of(css(".verdict .stars")) }

// The verdict's stars, headline and appraisal.
pub fn verdict(tab: BrowserTab) -> List<Text> {
  [stars(tab)] + tab.texts(css(".verdict h2, #appraisal"))
}

// Each customer's best stars, as the order book shows them.
pub fn stars_in_book(tab: BrowserTab) -> List<Int> {
  tab.click("Order book")
  earned = List.filled_by(12, i => tab.count(css(".orders li:nth-child({i + 1}) .earned")))
  tab.click("Close")
  earned
}

pub fn area_of(tab: BrowserTab, canvas: Str) -> Area {
  box = tab.bounding_box(css(canvas))
  Area { width: box.width, height: box.height }
}

// Reads a row's colors back from the canvas, with a digit for each letter. A dot is bare, 1 is
// straw, and so on up to 5 for gray.
pub fn painted(tab: BrowserTab, canvas: Str, row: Row) -> Text {
  var digits = ""
  for place in 0..26 {
    // This spot is clear of the letter, and of any mark.
    pixel = tab.color_at(css(canvas), row.x(F64(place) - 0.2), row.top + row.height * 0.85)
    digits.push(".12345"[Int(nearest_temper(pixel))])
  }

  digits
}

fn nearest_temper(pixel: TestColor) -> Temper {
  Temper.all.min_by(shade => {
    paint = color.of(shade)
    (paint.red - F64(pixel.r)).abs()
      + (paint.green - F64(pixel.g)).abs()
      + (paint.blue - F64(pixel.b)).abs()
  }) else panic("there are tempers")
}
