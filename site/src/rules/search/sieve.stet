// The exhaustive search, for a way of two strokes at most. It passes over only those words that
// are proved not to finish the bar.
part of search

// There can be tens of millions of pairs, and nearly all miss the letter that's hardest to color.
// So the flames are grouped by what they do to that letter, and a whole group is ruled out at once.
type Sieve { flames: [Flame], hardest_first: List<Place>, groups: Map<Nearby, List<Flame>> }
  claim @hardest_first.size == segment_count
  claim every flame in @flames { @groups.has(flame.near(@hardest_first[0])) }
  claim every gain, group in @groups {
    every flame in @flames { flame.near(@hardest_first[0]) != gain or group.has(flame) }
  }

fn Sieve.new(bar: Bar, wanted: Pattern, flames: [Flame]) -> Sieve {
  claim identical(result.flames, flames)

  hardest_first = all_places.sorted_by(
    place => flames.count(flame => color_after(bar, place, flame.near(place)) == wanted[place])
  )
  groups = flames.group_by(flame => flame.near(hardest_first[0]))
  Sieve { flames, hardest_first, groups }
}

// Tries every word, and then every pair of words.
fn Sieve.short_way(self, bar: Bar, wanted: Pattern) -> List<Stroke>? {
  claim if result is some(way) { is_short_way(bar, wanted, way) }
  claim if result is none {
    none_finishes(bar, wanted, @flames)
      and every first in @flames { none_finishes(bar.after(first.word.text), wanted, @flames) }
  }

  if @last_word(bar, wanted) is some(word) { return [:word(word)] }
  for first in @flames {
    if @last_word(bar.after(first.word.text), wanted) is some(word) {
      return [:word(first.word), :word(word)]
    }
  }

  none
}

// Tries every wipe with every word after it, from the shortest wipes to the longest.
fn Sieve.wiped_way(self, bar: Bar, wanted: Pattern, wipes_left: Int) -> List<Stroke>? {
  claim if result is some(way) { is_wiped_way(bar, wanted, wipes_left, way) }
  claim if result is none {
    every stretch: Stretch { @is_no_use(bar, wanted, wipes_left, stretch) }
  }

  for reach in 0..longest_wipe {
    invariant every tried: Stretch {
      tried.last - tried.first >= reach or @is_no_use(bar, wanted, wipes_left, tried)
    }

    for first in 0..segment_count - reach {
      invariant every tried: Stretch {
        tried.last - tried.first != reach
          or tried.first >= first
          or @is_no_use(bar, wanted, wipes_left, tried)
      }

      stretch = Stretch { first, last: first + reach }
      if rag.refusal(bar, wipes_left, stretch) is not none { continue }
      if @last_word(bar.wiped(stretch), wanted) is some(word) {
        return [:wipe(stretch), :word(word)]
      }
    }
  }

  none
}

spec fn Sieve.is_no_use(
  self,
  bar: Bar,
  wanted: Pattern,
  wipes_left: Int,
  stretch: Stretch,
) -> Bool {
  not rag.allows(bar, wipes_left, stretch) or none_finishes(bar.wiped(stretch), wanted, @flames)
}

spec fn none_finishes(bar: Bar, wanted: Pattern, flames: [Flame]) -> Bool {
  every flame in flames { not finishes(bar, wanted, flame.word) }
}

// A word that would finish the bar.
fn Sieve.last_word(self, bar: Bar, wanted: Pattern) -> Word? {
  claim if result is some(word) {
    finishes(bar, wanted, word)
  } else {
    none_finishes(bar, wanted, @flames)
  }

  if bar.is_overheated(wanted) { return none }
  (hardest, needed) = (@hardest_first[0], least_total_gain(bar, wanted))
  for gain, group in @groups {
    invariant every flame in @flames {
      _rest.has(flame.near(hardest)) or not finishes(bar, wanted, flame.word)
    }

    if color_after(bar, hardest, gain) != wanted[hardest] { continue }
    for flame in group {
      if flame.total_gain >= needed and flame.gives_colors(bar, wanted, @hardest_first) {
        return flame.word
      }
    }

    prove none_finishes(bar, wanted, group)
    prove every flame in @flames { flame.near(hardest) != gain or group.has(flame) }
  }

  none
}

// On a dense order, nearly every word has too little heat in all to finish the bar.
fn least_total_gain(bar: Bar, wanted: Pattern) -> Int {
  claim every flame: Flame {
    flame.total_gain >= result or not finishes(bar, wanted, flame.word)
  }

  if wanted.has(:gray) { return 0 }
  needed = all_places.sum(place => least_gain(bar, wanted, place))
  prove every flame: Flame {
    flame.total_gain >= needed or not finishes(bar, wanted, flame.word)
  } by {
    if finishes(bar, wanted, flame.word) {
      prove every place in all_places { least_gain(bar, wanted, place) <= flame.gains[place] } by {
        needs_least_gain(bar, wanted, flame, place)
      }

      sum_le(all_places, place => least_gain(bar, wanted, place), place => flame.gains[place])
    }
  }

  needed
}

// Heat that spreads from a neighbor can make straw, but no deeper color unless that neighbor is
// gray. So the flame itself has to make up the difference.
fn least_gain(bar: Bar, wanted: Pattern, place: Place) -> Int {
  (segment, needed) = (bar.segments[place], wanted[place].starts_at)
  if wanted[place] == :straw or segment.peak >= needed { 0 } else { needed - segment.heat }
}

proof fn needs_least_gain(bar: Bar, wanted: Pattern, flame: Flame, place: Place) {
  require finishes(bar, wanted, flame.word) and not wanted.has(:gray)
  claim least_gain(bar, wanted, place) <= flame.gains[place]

  (left, right) = (left_of(place), right_of(place))
  prove bar.segments[left].heat + flame.gains[left] < Temper.gray.starts_at
  prove bar.segments[right].heat + flame.gains[right] < Temper.gray.starts_at
  prove color_after(bar, place, flame.near(place)) == wanted[place]
}
