import ./helpers { heats_at, stretch_of }

test "a wipe cools its own stretch to 0, and leaves the other letters and every color" {
  bar = Bar().after("no")
  wiped = bar.wiped(stretch_of(each("M-P", "P-M")))
  expect heats_at(bar, "L-Q") == [1, 7, 17, 17, 7, 1]
  expect heats_at(wiped, "L-Q") == [1, 0, 0, 0, 0, 1]
  expect wiped.pattern() == bar.pattern()
}

test "the next word heats wiped letters as usual" {
  wiped = Bar().after("no").wiped(stretch_of("M-P"))
  expect heats_at(wiped.heated("moon"), "L-Q") == [11, 40, 60, 70, 20, 1]
}

fn refusal_after_castle(letters: Str, wipes_left: Int) -> Refusal? {
  refusal(Bar().after("castle"), wipes_left, stretch_of(letters))
}

test "a wipe is refused if it's too long, if it's all cold, or if none are left" {
  expect refusal_after_castle(each("A", "A-E", "V-Z"), each(1, 3)) is none
  expect refusal_after_castle(each("A-F", "Z-A"), 3) == Refusal.too_long
  expect refusal_after_castle(each("W", "X-Z"), 3) == Refusal.cold
  expect refusal_after_castle("A", 0) == Refusal.none_left
}
