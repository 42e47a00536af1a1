test "the torch burns at each letter in turn, and twice at a double letter" {
  torches = [0.18, 0.44, 0.70, 0.96].map(
    seconds => Firing { before: Bar(), word: "moon", seconds }.frame().torch
  )
  expect torches.map(torch => torch.place) == [12.0, 14.0, 14.0, 13.0]
  expect torches.all(torch => torch.flame == 1.0)
}

test "no color goes back during a firing, and it ends on the bar that the rules give" {
  before = Bar().after("steel")
  var firing = Firing { before, word: each("zebra", "assesses", "of") }
  var shown = still(before)
  while not firing.is_over() {
    firing.seconds += 0.01
    frame = firing.frame()
    for place, depth in frame.depths { expect depth >= shown.depths[place] }
    shown = frame
  }

  expected = still(before.after(firing.word))
  expect shown.depths == expected.depths and shown.segments == expected.segments
}
