fn heats(bar: Bar) -> List<Int> { bar.segments.map(segment => segment.heat) }

test "a repeated letter gets one dose for each appearance" {
  expect heats(Bar().heated("feed"))[..8] == [0, 0, 10, 50, 80, 50, 10, 0]
  expect heats(Bar().heated("fed"))[..8] == [0, 0, 10, 40, 50, 40, 10, 0]
}

test "the two ends aren't neighbors" {
  expect heats(Bar().heated("a")) == [30, 10] + List.filled(24, 0)
  expect heats(Bar().heated("z")) == List.filled(24, 0) + [10, 30]
  expect heats(Bar().after("a")) == [13, 6, 1] + List.filled(23, 0)
  expect heats(Bar().after("z")) == List.filled(23, 0) + [1, 6, 13]
}

test "heat spreads and fades between turns, and the colors stay" {
  bar = Bar().after("feed")
  expect heats(bar)[..9] == [0, 1, 8, 24, 34, 24, 8, 1, 0]
  expect bar.pattern()[2..7] == [:bare, :bronze, :purple, :bronze, :bare]
}

test "heat that's left over adds to the next word" {
  expect Bar().after("feed").after("fed").pattern()[3..6] == [:bronze, :purple, :bronze]
  expect Bar().after("feed").after("feed").pattern()[3..6] == [:purple, :blue, :purple]
}

test "a bar that's left alone goes cold, and keeps its colors" {
  var bar = Bar().after("monsoon")
  colors = bar.pattern()
  for _ in 0..8 { bar = bar.rested() }
  expect heats(bar).sum() == 0 and bar.pattern() == colors
}

test "the flame matches a model that visits one letter at a time" (turns: List<List<Place>>) {
  var bar = Bar()
  for places in turns {
    var expected = heats(bar), word = ""
    for place in places {
      word.add("{letter_at(place)}".lower_ascii())
      expected[place] += 30
      if place > 0 { expected[place - 1] += 10 }
      if place < 25 { expected[place + 1] += 10 }
    }

    expect heats(bar.heated(word)) == expected
    bar = bar.after(word)
  }
}

test "whole turns match a model that hands out heat a share at a time" (turns: List<List<Place>>) {
  var bar = Bar(), heat = List.filled(26, 0), peak = List.filled(26, 0)
  for places in turns {
    var word = ""
    for place in places {
      word.add("{letter_at(place)}".lower_ascii())
      for near in max(place - 1, 0)..=min(place + 1, 25) {
        heat[near] += if near == place { 30 } else { 10 }
        peak[near] = max(peak[near], heat[near])
      }
    }

    var fifths = heat.map(amount => 5 * amount)
    for right in 1..26 {
      flow = heat[right - 1] - heat[right]
      fifths[right - 1] -= flow
      fifths[right] += flow
    }

    for place in 0..26 {
      heat[place] = fifths[place] / 10
      peak[place] = max(peak[place], heat[place])
    }

    bar = bar.after(word)
    expect heats(bar) == heat and bar.segments.map(segment => segment.peak) == peak
    expect bar.pattern().map(shade => Int(shade))
      == peak.map(most => [25, 45, 65, 85, 115].count(start => start <= most))
  }
}
