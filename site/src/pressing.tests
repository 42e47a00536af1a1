// Presses that come twice on one spot of the screen, whatever is there by then.
import test_tabs { BoundingBox, BrowserTab, css, open_blank_tab, wait }
import ./playing { advice, area_of, is_marked, play, played, store_entries }

with test_tabs

// Any window that's narrower than a desktop's has a touch screen.
fn open_sized(address: Str, width: Int, height: Int) -> BrowserTab {
  tab = open_blank_tab()
  if width < 1280 { tab.add_touch_screen() }
  tab.visit(address)
  tab.resize(width, height)
  tab
}

// Taps or clicks a spot of the window.
fn press_at(tab: BrowserTab, spot: (F64, F64)) {
  layer = css(if tab.count(css("dialog")) > 0 { "dialog" } else { "html" })
  corner = tab.bounding_box(layer)
  (x, y) = (spot.0 - corner.x, spot.1 - corner.y)
  if tab.bounding_box(css("html")).width < 1280.0 {
    tab.finger_down(layer, x, y)
    tab.finger_up()
  } else {
    tab.point_at(layer, x, y)
    tab.pointer_down()
    tab.pointer_up()
  }
}

test "a second press on Hint's lower right keeps the bar and the hint" {
  set_time_limit(240s)
  (width, pause) = (each(390, 360, 412, 1280), each(150ms, 400ms, 1s))
  tab = open_sized("/?order=2027-01-08", width, 844)
  play(tab, "needs")
  (button, price) = (tab.bounding_box(css("#hint")), tab.bounding_box(css("#hint small")))
  star = (price.x + price.width - 15.0, button.y + button.height - 2.0)
  press_at(tab, star)
  wait(pause)
  press_at(tab, star)
  wait(1s)
  expect played(tab) == ["needs"] and tab.value("Word") == "cruel"

  tab.click("Fresh bar")
  expect played(tab) == []
}

fn column_of(tab: BrowserTab, target: Str) -> BoundingBox {
  BoundingBox { ..tab.bounding_box(target), y: -1e6, height: 2e6 }
}

// The advice, a scroll or a phone's keyboard can move the buttons up or down by any amount. So what
// can't be undone has to stay out of Hint's whole column.
test "Hint keeps its column of the window to itself, at any width and whatever it answers" {
  set_time_limit(240s)
  (code, words) = each(
    ("astronomer", ""),
    ("astronomer", "no"),
    ("astronomer", "zebra moons jug"),
    ("2027-01-08", "needs"),
    ("knight", "castle lance steed"),
    ("knight", "to am to am to am to am to am to am"),
  )
  tab = open_sized("/?order={code}", each(390, 1280), 844)
  play(tab, words)
  widths = [360, 390, 412, 671, 672, 1280] + List.filled_by(12, step => 280 + 70 * step)
  var columns = List<BoundingBox>()
  for width in widths {
    tab.resize(width, 844)
    columns.push(column_of(tab, css("#hint")))
  }

  tab.click(css("#hint"))
  wait(1s)
  for at, width in widths {
    tab.resize(width, 844)
    expect not tab.bounding_box("Fresh bar").overlaps(columns[at])
    expect not tab.bounding_box("Hand it over").overlaps(columns[at])
    button = tab.bounding_box(css("#hint"))
    expect (button.x, button.width) == (columns[at].x, columns[at].width)
    expect not tab.overflows_horizontally(css("html, .tools, .tools button"))
  }
}

// Next order can lead to another verdict, whose buttons may be higher or lower.
test "Try again is never in Next order's column, at any width" {
  set_time_limit(120s)
  tab = open_sized("/", each(390, 1280), 844)
  tab.click("Hand it over")
  for width in 280..680 by 10 {
    tab.resize(width, 844)
    expect not tab.bounding_box("Try again").overlaps(column_of(tab, "Next order"))
  }
}

fn middle(tab: BrowserTab, target: Str) -> (F64, F64) {
  box = tab.bounding_box(target)
  (box.x + box.width / 2.0, box.y + box.height / 2.0)
}

fn press_twice(tab: BrowserTab, spot: (F64, F64)) {
  press_at(tab, spot)
  wait(150ms)
  press_at(tab, spot)
}

test "a double click on an order in the book spends no wipe" {
  set_time_limit(120s)
  tab = open_sized("/?order=fiddler", 1280, 800)
  play(tab, "jig fiddle")
  tab.click("Order book")
  tab.double_click(css(".order", showing: "A tuning fork"))
  expect not is_marked(tab)
  play(tab, "reel")
  expect tab.is_visible("A masterwork") and played(tab) == ["jig", "fiddle", "reel"]
}

test "a double press in the book marks nothing, and two quick ones on the bar mark a stretch" {
  set_time_limit(120s)
  (width, height) = each((1280, 800), (390, 844))
  tab = open_sized("/", width, height)
  tab.click("Order book")
  wait(1s)
  press_twice(tab, middle(tab, css(".order", showing: "A hay knife")))
  expect not is_marked(tab)

  wait(1s)
  (forge, row) = (tab.bounding_box(css("#forge")), area_of(tab, "#forge").bar_row())
  for place in [3.0, 5.0] {
    press_at(tab, (forge.x + row.x(place), forge.y + row.middle()))
  }

  expect advice(tab) == "D–F has no heat to wipe."
  tab.click("Clear the mark")
  play(tab, "feed")
  expect tab.is_visible("A masterwork")
}

fn start_over(tab: BrowserTab, code: Str) {
  store_entries(tab, [
    ("fiddler", `{"played":["jig","fiddle"]}`),
    ("3", `{"played":["station"]}`),
    ("farmer", `{"played":["zoo"],"is_finished":true}`),
  ])
  tab.visit("/?order={code}")
}

// All that the page shows, with what has the focus.
fn outcome(tab: BrowserTab) -> (Text, Text?) {
  wait(1s)
  (tab.screen(), if tab.count(css(":focus")) > 0 { tab.name_of(css(":focus")) } else { none })
}

test "wherever the book, How to play or a verdict is left, a double press does what one does" {
  set_time_limit(480s)
  (width, height) = each((1280, 800), (390, 844))
  (code, opener, leaver) = each(
    ("fiddler", "Order book", ".orders li:nth-child(1) button"),
    ("fiddler", "Order book", ".orders li:nth-child(2) button"),
    ("fiddler", "Order book", ".orders li:nth-child(6) button"),
    ("fiddler", "Order book", "#daily"),
    ("fiddler", "Order book", "#unfinished button"),
    ("fiddler", "Order book", "[aria-label=Close]"),
    ("fiddler", "How to play", "[aria-label=Close]"),
    ("farmer", "", ".verdict button:first-child"),
    ("farmer", "", ".verdict .primary"),
  )
  tab = open_sized("/", width, height)
  var outcomes = List<(Text, Text?)>()
  for is_double in [false, true] {
    start_over(tab, code)
    if opener != "" { tab.click(opener) }
    tab.hover(css(leaver))
    wait(1s)
    spot = middle(tab, css(leaver))
    if is_double { press_twice(tab, spot) } else { press_at(tab, spot) }
    outcomes.push(outcome(tab))
  }

  expect outcomes[1] == outcomes[0] and tab.count(css(leaver)) == 0
}

test "a double press outside How to play only closes it, whatever lies beneath" {
  set_time_limit(120s)
  tab = open_sized("/", 1280, 800)
  start_over(tab, "fiddler")
  spot = (each(220.0, 1020.0, 1130.0), each(28.0, 500.0, 755.0))
  var outcomes = List<(Text, Text?)>()
  for is_double in [false, true] {
    tab.click("How to play")
    wait(1s)
    if is_double { press_twice(tab, spot) } else { press_at(tab, spot) }
    outcomes.push(outcome(tab))
  }

  expect outcomes[1] == outcomes[0] and tab.count(css("dialog")) == 0
}
