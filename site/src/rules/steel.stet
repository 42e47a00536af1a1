// A steel bar with a segment for each letter, and what a word's flame does to it.
import ./temper { Temper }

pub const segment_count = 26

// One dose of flame gives this much heat to its own letter, and spills some on each neighbor.
pub const dose_heat = 30
pub const spill_heat = 10

// A place on the bar, from 0 for A to 25 for Z.
pub type Place = Int where 0 <= it < segment_count

// The color of each letter, from A to Z.
pub type Pattern = List<Temper> where it.size == segment_count

pub fn letter_at(place: Place) -> Char { Char(u8(place) + 'A') }

// The places that heat spreads to. An end has nowhere to pass one of its shares, so it stands in
// for its missing neighbor. These and `rested_heat` are inline for the sake of Hint's inner loop.
pub inline fn left_of(place: Place) -> Place { max(place - 1, 0) }
pub inline fn right_of(place: Place) -> Place { min(place + 1, segment_count - 1) }

// Neighboring letters, from `first` to `last`. It can't go round from Z to A.
pub data Stretch { first: Place, last: Place } where first <= last

pub fn Stretch.between(one: Place, other: Place) -> Stretch {
  Stretch { first: min(one, other), last: max(one, other) }
}

pub fn Stretch.length(self) -> Int { @last - @first + 1 }
pub fn Stretch.has(self, place: Int) -> Bool { @first <= place <= @last }

pub fn Stretch.letters(self) -> Text {
  if @first == @last { "{letter_at(@first)}" } else { "{letter_at(@first)}–{letter_at(@last)}" }
}

// How many times the letter at `place` appears in a lowercase word.
pub fn doses(word: Str, place: Int) -> Int {
  if not 0 <= place < segment_count { return 0 }
  word.bytes.count(letter => Int(letter) == 'a' + place)
}

// The heat that a word's flame adds at `place`.
pub fn gain(word: Str, place: Place) -> Int {
  dose_heat * doses(word, place) + spill_heat * (doses(word, place - 1) + doses(word, place + 1))
}

// A segment's heat after the pause between two words, given its own and its neighbors' before it.
// Each passes a fifth of its heat to each neighbor, and then half of all the heat fades.
pub inline fn rested_heat(left: Int, own: Int, right: Int) -> Int {
  (left + 3 * own + right) / (5 * 2)
}

pub data Segment { heat: Int = 0, peak: Int = 0 }

pub type Bar { pub readonly segments: List<Segment> }
  claim @segments.size == segment_count
  claim every segment in @segments { 0 <= segment.heat <= segment.peak }

pub fn Bar.new() -> Bar {
  claim every segment in result.segments { segment.peak == 0 }

  Bar { segments: List.filled(segment_count, Segment {}) }
}

pub fn Bar.temper(self, place: Place) -> Temper {
  // A color depends on nothing but its own segment's highest heat.
  claim every shade: Temper {
    (Int(result) >= Int(shade)) == (@segments[place].peak >= shade.starts_at)
  }

  temper.at_peak(@segments[place].peak)
}

pub fn Bar.pattern(self) -> Pattern {
  claim every place: Place { result[place] == temper.at_peak(@segments[place].peak) }

  @segments.map(segment => temper.at_peak(segment.peak))
}

// Some letter is past its wanted color, and can never go back to it.
pub fn Bar.is_overheated(self, wanted: Pattern) -> Bool {
  claim result == any place: Place { Int(@temper(place)) > Int(wanted[place]) }

  for place, shade in wanted {
    if Int(@temper(place)) > Int(shade) { return true }
  }

  false
}

fn Segment.at_heat(self, heat: Int) -> Segment { Segment { heat, peak: max(@peak, heat) } }

// Every peak is the highest heat that its segment has had, up to and including `after`.
spec fn tracks_peaks(before: Bar, after: Bar) -> Bool {
  every place: Place {
    after.segments[place].peak == max(before.segments[place].peak, after.segments[place].heat)
  }
}

// The bar at its hottest, just as the flame has visited every letter of the word.
pub fn Bar.heated(self, word: Str) -> Bar {
  claim tracks_peaks(self, result)
  claim every place: Place {
    result.segments[place].heat - @segments[place].heat
      == dose_heat * word.bytes.count(letter => Int(letter) == 'a' + place)
        + spill_heat * (doses(word, place - 1) + doses(word, place + 1))
  }

  Bar {
    segments: List.filled_by(segment_count, place => {
      @segments[place].at_heat(@segments[place].heat + gain(word, place))
    }),
  }
}

// The bar after the pause between two words.
pub fn Bar.rested(self) -> Bar {
  claim tracks_peaks(self, result)

  // Heat always reaches both neighbors.
  claim every place in 1..segment_count {
    result.segments[place].heat >= @segments[place - 1].heat / 10
      and result.segments[place - 1].heat >= @segments[place].heat / 10
  }

  // No segment is left more than half as hot as the hottest was.
  claim every hottest: Int {
    if every segment in @segments { segment.heat <= hottest } {
      every segment in result.segments { 2 * segment.heat <= hottest }
    }
  }

  Bar {
    segments: List.filled_by(segment_count, place => {
      left = @segments[left_of(place)].heat
      right = @segments[right_of(place)].heat
      @segments[place].at_heat(rested_heat(left, @segments[place].heat, right))
    }),
  }
}

// The next two say what a word's flame does. They call none of the code above, so that a slip
// there can't change the rule too.
spec fn appearances(word: Str, place: Int) -> Int {
  if 0 <= place < segment_count {
    word.bytes.count(letter => Int(letter) == 'a' + place)
  } else {
    0
  }
}

// A segment's heat once it has had a dose for each appearance, and its neighbors' spills.
spec fn flamed(bar: Bar, word: Str, place: Place) -> Int {
  bar.segments[place].heat
    + dose_heat * appearances(word, place)
    + spill_heat * (appearances(word, place - 1) + appearances(word, place + 1))
}

// The bar after a whole turn. Jobs, orders and hints all go by this, so it claims every rule.
pub fn Bar.after(self, word: Str) -> Bar {
  // The flame comes once. Then a fifth of each segment's heat goes to each neighbor that it has,
  // and half fades.
  claim every place: Place {
    own = flamed(self, word, place)
    from_left = if place > 0 { flamed(self, word, place - 1) - own } else { 0 }
    from_right = if place < segment_count - 1 { flamed(self, word, place + 1) - own } else { 0 }
    result.segments[place].heat == (5 * own + from_left + from_right) / 10
  }

  // A peak is the most heat that its segment had before the turn, under the flame, or at the end.
  claim every place: Place {
    result.segments[place].peak
      == max(@segments[place].peak, max(flamed(self, word, place), result.segments[place].heat))
  }

  // A word always leaves some color on each of its own letters.
  claim every place: Place {
    appearances(word, place) == 0 or result.temper(place) != :bare
  }

  // No color ever goes back.
  claim every place: Place { Int(result.temper(place)) >= Int(@temper(place)) }

  @heated(word).rested()
}

// The bar once a wet rag has been over the stretch. No time passes.
pub fn Bar.wiped(self, stretch: Stretch) -> Bar {
  // The stretch goes cold, and no other letter's heat changes.
  claim every place: Place {
    result.segments[place].heat
      == if stretch.first <= place <= stretch.last { 0 } else { @segments[place].heat }
  }

  // No letter's highest heat or color changes.
  claim every place: Place {
    result.segments[place].peak == @segments[place].peak and result.temper(place) == @temper(place)
  }

  Bar {
    segments: List.filled_by(segment_count, place => {
      if stretch.has(place) { Segment { ..@segments[place], heat: 0 } } else { @segments[place] }
    }),
  }
}
