import ../shop/customers { Customer }
import ./helpers { job_after, picked_word, spelled, strokes }

fn ask(edit work: Job) {
  found = if needs_search(work) { some(look(work)) } else { none }
  give(edit work, found)
}

fn way_given(recipe: Str, played: Str) -> Text {
  var work = job_after(recipe, played)
  ask(edit work)
  expect work.has_had_help() == not work.way.is_empty()
  spelled(work.way)
}

test "hints follow the recipe for as long as the player does" {
  expect way_given("hedge leek onion", "") == "hedge leek onion"
  expect way_given("hedge leek onion", "hedge leek") == "onion"
}

test "a player who has left the recipe isn't given its next word" {
  expect way_given("myself", "self") == "my"
  expect way_given("my us", "us") == "my"
}

test "there's no hint where no words would do, or on a finished bar" {
  expect way_given("moon", each("no L Q N", "moon")) == ""
}

test "there's no hint once a letter is overheated, though some word would get closer" {
  expect way_given("moon", each("moons", "hay moon hay hay")) == ""
  expect way_given("jig", "banana go") == ""
  expect way_given("box", "eerie bob") == ""
}

test "once a hint has offered a word, hints alone end in a perfect match" (
  customer: Customer,
  pick: u16,
) {
  set_time_limit(120s)
  var work = job_after(customer.recipe, "")
  harmless = dictionary.all_words()
    .filter(word => not work.bar.after(word.text).is_overheated(work.wanted()))
  work.play(:word(picked_word(pick, harmless)))
  ask(edit work)
  was_offered = not work.way.is_empty()
  while work.way.first() is some(next) {
    work.play(copy next)
    ask(edit work)
  }

  expect work.is_match() or not was_offered
}

test "a way has a wipe where one is needed, and none where two words would do" {
  expect way_given("moon", each("no", "no L Q")) == "P moo"
  expect way_given("clock noon", "clock N-O") == "coo noon"
}

test "the hint's own wipe keeps to its way, and after any other it looks afresh" {
  (wiped, kept, next) = each(("P", "moo", "moo"), ("A", "P moo", "P moo"), ("M-P", "", "mono"))
  var work = job_after("moon", "no")
  ask(edit work)
  work.play(strokes(wiped)[0])
  expect spelled(work.way) == kept
  ask(edit work)
  expect spelled(work.way) == next
}

test "a way isn't taken if it has a wipe that would be refused, or that no hint could offer" {
  (played, way) = each(
    ("no", "L-Q moon"),
    ("no L Q M", "N-P moon"),
    ("no", "M-N O-P moon"),
    ("no", "P moo O"),
    ("", "A moon"),
  )
  var work = job_after("moon", played)
  work.note_way(strokes(way))
  expect work == job_after("moon", played)
}

test "what was found for one bar is neither given nor charged on another" {
  (recipe, played) = each(("moon", ""), ("moon", "no L"), ("moon", "no no"), ("moons", "no"))
  var work = job_after(recipe, played)
  give(edit work, look(job_after("moon", "no")))
  expect work == job_after(recipe, played)
}
