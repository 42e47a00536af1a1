// The words that are worth trying, and what each would do to a bar, without making the next bar.
part of search

const all_places: List<Place> = List.filled_by(segment_count, place => place)

// A word, and the heat that it adds to each letter, which is the same on any bar.
type Flame { word: Word, gains: List<Int>, total_gain: Int }
  claim @gains.size == segment_count
  claim every place: Place { @gains[place] == steel.gain(@word.text, place) }
  claim @total_gain == all_places.sum(place => @gains[place])

fn Flame.new(word: Word) -> Flame {
  claim result.word == word

  // This is `steel.gain`, which would count each letter three times over. A search can make
  // thousands of flames, so here each is counted once.
  doses = List.filled_by(segment_count + 2, at => steel.doses(word.text, at - 1))
  gains = List.filled_by(segment_count, place => {
    steel.dose_heat * doses[place + 1] + steel.spill_heat * (doses[place] + doses[place + 2])
  })

  Flame { word, gains, total_gain: all_places.sum(place => gains[place]) }
}

// A word that would overheat a cold bar is no use on any.
fn is_usable(word: Word, wanted: Pattern) -> Bool {
  claim result == every place: Place {
    Int(temper.at_peak(steel.gain(word.text, place))) <= Int(wanted[place])
  }

  for place, shade in wanted {
    if Int(temper.at_peak(steel.gain(word.text, place))) > Int(shade) { return false }
  }

  true
}

proof fn only_usable_words_finish(bar: Bar, wanted: Pattern) {
  claim every word: Word {
    if finishes(bar, wanted, word) { is_usable(word, wanted) }
  }

  claim every first: Word {
    every second: Word {
      if finish_together(bar, wanted, first, second) {
        is_usable(first, wanted) and is_usable(second, wanted)
      }
    }
  }
}

fn usable_flames(wanted: Pattern) -> List<Flame> {
  claim every word: Word {
    not is_usable(word, wanted) or any flame in result { flame.word == word }
  }

  dictionary.all_words().filter(word => is_usable(word, wanted)).map(word => Flame(word))
}

// The heat that a flame adds to one letter and to its neighbors. An end is its own neighbor.
data Nearby { left: Int, own: Int, right: Int }

fn Flame.near(self, place: Place) -> Nearby {
  Nearby { left: @gains[left_of(place)], own: @gains[place], right: @gains[right_of(place)] }
}

// One letter's color after a turn, which is far cheaper to find than the whole next bar. As in
// `Bar.after`, the letter may be at its hottest before the turn, under the flame, or once rested.
fn color_after(bar: Bar, place: Place, gain: Nearby) -> Temper {
  claim every flame: Flame {
    if flame.near(place) == gain and bar.after(flame.word.text) returns _ {
      result == bar.after(flame.word.text).temper(place)
    }
  }

  left = bar.segments[left_of(place)].heat + gain.left
  own = bar.segments[place].heat + gain.own
  right = bar.segments[right_of(place)].heat + gain.right
  temper.at_peak(max(bar.segments[place].peak, max(own, steel.rested_heat(left, own, right))))
}

fn Flame.gives_colors(self, bar: Bar, wanted: Pattern, places: [Place]) -> Bool {
  claim result == finishes(bar, wanted, @word)

  for place in places {
    if color_after(bar, place, @near(place)) != wanted[place] { return false }
  }

  // Few words get this far, so the whole turn can confirm it.
  bar.after(@word.text).pattern() == wanted
}

// The stretch from the first letter that this word would overheat to the last.
fn Flame.overheats(self, bar: Bar, wanted: Pattern) -> Stretch? {
  var found: Stretch? = none
  for place, segment in bar.segments {
    if Int(temper.at_peak(max(segment.heat + @gains[place], segment.peak))) > Int(wanted[place]) {
      found = Stretch.between(found?.first else place, place)
    }
  }

  found
}

// How far from a match this word would leave the bar, after any wipe. A pale letter counts for less
// as it warms, but for at least its color's heat until it has that color.
fn Flame.shortfall(self, bar: Bar, wanted: Pattern, wiped: Stretch?) -> Int {
  var total = 0
  for place, segment in bar.segments {
    heat = @gains[place] + if wiped?.has(place) == true { 0 } else { segment.heat }
    needed = wanted[place].starts_at
    if max(heat, segment.peak) < needed { total += 2 * needed - heat }
  }

  total
}
