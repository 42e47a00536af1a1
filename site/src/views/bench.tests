import test_tabs { BrowserTab, css, open_blank_tab, open_tab, wait }
import ../playing {
  advice, area_of, figures, is_marked, mark, pick, play, played, wipe, wipes_left,
}

with test_tabs

test "the astronomer's bar is wiped and finished by keyboard alone" {
  set_time_limit(120s)
  tab = open_tab("/")
  tab.set_reduced_motion(true)
  for key in "n o enter tab tab m tab p tab enter".words() { tab.press(key) }
  expect figures(tab)[0] == "1" and wipes_left(tab) == "2 wipes left" and not is_marked(tab)
  expect tab.name_of(css("#forge")).ends_with("Yours: straw N–O.")
  for key in "m o o n enter".words() { tab.press(key) }
  expect tab.is_visible("A masterwork") and played(tab) == ["no", "wipe M–P", "moon"]
}

test "a mark changes the forecast, spends nothing, and is carried out by Fire" {
  set_time_limit(120s)
  tab = open_tab("/")
  play(tab, "no")
  tab.type("Word", "moon")
  expect advice(tab) == "Careful: MOON would overheat M–P."
  mark(tab, "M-O")
  expect advice(tab) == "Careful: With M–O wiped, MOON would overheat P."
  mark(tab, "P-M")
  expect advice(tab) == "With M–P wiped, MOON would finish the order!"
  tab.click("Clear the mark")
  expect advice(tab) == "Careful: MOON would overheat M–P."

  mark(tab, "P-M")
  play(tab, "mooon")
  expect advice(tab) == "“mooon” isn't on the smithy's word list."
  expect wipes_left(tab) == "3 wipes left"
  play(tab, "moon")
  expect tab.is_visible("A masterwork") and played(tab) == ["no", "wipe M–P", "moon"]
}

test "a refused wipe gives its reason, costs nothing, and holds back the word" {
  set_time_limit(120s)
  tab = open_tab("/?order=knight")
  tab.click("Wipe")
  expect advice(tab) == "Mark a stretch first: drag along the bar, or pick its ends."
  wipe(tab, "A-E")
  expect advice(tab) == "A–E has no heat to wipe."
  tab.press("escape")
  play(tab, "castle")
  wipe(tab, "A-F")
  expect advice(tab) == "A–F is too long to wipe. The rag covers 5 letters at most."
  wipe(tab, "X-Z")
  play(tab, "lance")
  expect tab.texts(css("#advice.danger")) == ["X–Z has no heat to wipe."]
  expect played(tab) == ["castle"] and wipes_left(tab) == "3 wipes left"
  expect tab.value("Word") == "lance" and is_marked(tab)
}

test "a wipe doesn't mend an overheated letter, and a fresh bar has three wipes again" {
  set_time_limit(120s)
  tab = open_tab("/")
  play(tab, "no")
  wipe(tab, "M-O")
  play(tab, "moon")
  wipe(tab, "P")
  expect tab.name_of(css("#forge")).ends_with("Yours: straw M, P; bronze N; purple O.")
  expect figures(tab) == ["2", "2", "1"] and wipes_left(tab) == "1 wipe left"
  tab.click(css("#hint"))
  expect advice(tab).ends_with("Try a fresh bar.") and tab.value("Word") == ""
  tab.click("Fresh bar")
  expect wipes_left(tab) == "3 wipes left"
}

test "a mark is cleared by another order, and by a fresh bar in any tab" {
  set_time_limit(120s)
  (tab, other) = (open_tab("/"), open_tab("/"))
  for taker in [tab, other] {
    play(tab, "no")
    mark(tab, "M-P")
    expect advice(tab) == "M–P is marked. Wipe it now, or as you fire a word."
    taker.click("Fresh bar")
    expect not is_marked(tab)
  }

  mark(tab, "M-P")
  pick(tab, "A longsword")
  expect not is_marked(tab)
}

test "the bench keeps within its height at each window size, and never scrolls sideways" {
  set_time_limit(120s)
  tab = open_tab("/")
  play(tab, "no")
  mark(tab, "M-P")

  // Each window has the lowest that the bench's last row may reach in it.
  for (width, height, bottom) in [
    (280, 650, 815.0), (320, 700, 786.0), (360, 800, 750.0), (390, 800, 730.0), (671, 800, 691.0),
    (672, 800, 810.0), (844, 390, 641.0), (1024, 700, 685.0), (1280, 800, 785.0),
  ] {
    tab.resize(width, height)
    tools = tab.bounding_box(css(".tools"))
    expect tools.y + tools.height <= bottom
    expect not tab.overflows_horizontally(css("html, .controls, .rag"))
  }
}

fn spot(tab: BrowserTab, letter: u8) -> (F64, F64) {
  row = area_of(tab, "#forge").bar_row()
  (row.x(F64(letter - 'A')), row.middle())
}

test "a mouse marks by dragging from either end, even off the bar, and typing goes on" {
  set_time_limit(120s)
  tab = open_tab("/")
  play(tab, "no")
  ((m, y), (p, _)) = (spot(tab, 'M'), spot(tab, 'P'))
  tab.key_down("control")
  tab.click(css("#forge"))
  tab.key_up("control")
  expect not is_marked(tab)

  tab.focus("Word")
  tab.point_at(css("#forge"), p, y)
  tab.pointer_down()
  tab.point_at(css("#forge"), -20.0, y)
  expect advice(tab).starts_with("A–P is too long")
  tab.point_at(css("#forge"), m, y)
  tab.pointer_up()
  tab.point_at(css("#forge"), p, y)
  expect advice(tab).starts_with("M–P is marked.") and tab.is_focused("Word")
}

fn touch(tab: BrowserTab, from: (F64, F64), to: (F64, F64)) {
  tab.finger_down(css("#forge"), from.0, from.1)
  tab.finger_move(css("#forge"), to.0, to.1)
  tab.finger_up()
}

test "the astronomer's bar is wiped and finished by touch, and scrolling marks nothing" {
  set_time_limit(120s)
  tab = open_blank_tab()
  tab.add_touch_screen()
  tab.visit("/")
  tab.resize(390, 800)
  play(tab, "no")
  (l, m, p) = (spot(tab, 'L'), spot(tab, 'M'), spot(tab, 'P'))
  touch(tab, m, (m.0 + 50.0, m.1 - 80.0))
  expect not is_marked(tab)
  touch(tab, p, l)
  expect advice(tab).starts_with("L–P is marked.")
  touch(tab, m, m)
  expect advice(tab).starts_with("M is marked.")
  touch(tab, p, (p.0 + 3.0, p.1))
  tab.tap("Wipe")
  tab.type("Word", "moon")
  tab.tap("Fire")
  wait(4s)
  expect tab.is_visible("A masterwork") and played(tab) == ["no", "wipe M–P", "moon"]
}

test "typing F or T in a picker picks that letter, and not its label" {
  tab = open_tab("/")
  tab.set_reduced_motion(true)
  mark(tab, "V-W")
  tab.press_in("Mark from", "f")
  tab.press_in("Mark to", "t")
  expect advice(tab).starts_with("F–T is too long")
}

test "with no wipes left, the advice says so, even of no mark or of one that's too long" {
  set_time_limit(120s)
  tab = open_tab("/")
  play(tab, "no")
  for letter in ["L", "Q", "N"] { wipe(tab, letter) }
  tab.click("Wipe")
  expect not is_marked(tab) and advice(tab) == "No wipes are left for this bar."
  mark(tab, "A-Z")
  expect advice(tab) == "No wipes are left for this bar."
}
