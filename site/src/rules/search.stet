// Looks for words and wipes that would give a bar the wanted colors.
import ../words/dictionary { Word }
import ./rag { longest_wipe }
import ./steel { Bar, Pattern, Place, Stretch, left_of, right_of, segment_count }
import ./stroke { Stroke }
import ./temper { Temper }

// The long search looks this many words ahead. After each, it follows up only the best few bars,
// and fewer still where there are many words to try on each, so that it always answers soon.
const most_turns = 10
const most_trials = 100
const most_tries_per_turn = 50_000

const all_places: List<Place> = List.filled_by(segment_count, place => place)

spec fn finishes(bar: Bar, wanted: Pattern, word: Word) -> Bool {
  bar.after(word.text) returns _
    and every place: Place { bar.after(word.text).temper(place) == wanted[place] }
}

spec fn finish_together(bar: Bar, wanted: Pattern, first: Word, second: Word) -> Bool {
  bar.after(first.text) returns _ and finishes(bar.after(first.text), wanted, second)
}

pub spec fn has_short_way(bar: Bar, wanted: Pattern) -> Bool {
  any first: Word {
    finishes(bar, wanted, first) or any second: Word { finish_together(bar, wanted, first, second) }
  }
}

pub spec fn is_short_way(bar: Bar, wanted: Pattern, way: [Stroke]) -> Bool {
  match way {
    [:word(only)] => finishes(bar, wanted, only)
    [:word(first), :word(second)] => finish_together(bar, wanted, first, second)
    else => false
  }
}

pub spec fn has_wiped_way(bar: Bar, wanted: Pattern, wipes_left: Int) -> Bool {
  any stretch: Stretch {
    rag.allows(bar, wipes_left, stretch)
      and any word: Word { finishes(bar.wiped(stretch), wanted, word) }
  }
}

pub spec fn is_wiped_way(bar: Bar, wanted: Pattern, wipes_left: Int, way: [Stroke]) -> Bool {
  way is [:wipe(stretch), :word(word)]
    and rag.allows(bar, wipes_left, stretch)
    and finishes(bar.wiped(stretch), wanted, word)
}

// A way of one word or two is found if there is one, or failing that, of one wipe and one word.
pub spec fn misses_no_short_way(
  bar: Bar,
  wanted: Pattern,
  wipes_left: Int,
  found: List<Stroke>?,
) -> Bool {
  if has_short_way(bar, wanted) {
    found is some(way) and is_short_way(bar, wanted, way)
  } else if has_wiped_way(bar, wanted, wipes_left) {
    found is some(way) and is_wiped_way(bar, wanted, wipes_left, way)
  }
}

pub fn find_way(bar: Bar, wanted: Pattern, wipes_left: Int) -> List<Stroke>? {
  claim misses_no_short_way(bar, wanted, wipes_left, result)

  if is_spoiled(bar, wanted) { return none }
  flames = usable_flames(wanted)
  sieve = Sieve(bar, wanted, flames)
  if sieve.short_way(bar, wanted) is some(way) { return way }
  proof only_usable_words_finish(bar, wanted)
  prove not has_short_way(bar, wanted)

  if sieve.wiped_way(bar, wanted, wipes_left) is some(way) { return way }
  prove not has_wiped_way(bar, wanted, wipes_left)

  // Words alone get a long search of their own, so that wiped bars can't crowd their way out.
  long_way(bar, wanted, flames, 0)
    else if wipes_left > 0 { long_way(bar, wanted, flames, wipes_left) } else { none }
}

pub fn is_spoiled(bar: Bar, wanted: Pattern) -> Bool {
  claim result == any place: Place { Int(bar.temper(place)) > Int(wanted[place]) }

  for place, shade in wanted {
    if Int(bar.temper(place)) > Int(shade) { return true }
  }

  false
}

// A word, and the heat that it adds to each letter, which is the same on any bar.
type Flame { word: Word, gains: List<Int>, total_gain: Int }
  claim @gains.size == segment_count
  claim every place: Place { @gains[place] == steel.gain(@word.text, place) }
  claim @total_gain == all_places.sum(place => @gains[place])

fn Flame.new(word: Word) -> Flame {
  claim result.word == word

  // This is `steel.gain`, which would count each letter three times over. A search can make
  // thousands of flames, so here each is counted once.
  doses = List.filled_by(segment_count + 2, at => steel.doses(word.text, at - 1))
  gains = List.filled_by(segment_count, place => {
    steel.dose_heat * doses[place + 1] + steel.spill_heat * (doses[place] + doses[place + 2])
  })

  Flame { word, gains, total_gain: all_places.sum(place => gains[place]) }
}

// A word that would overheat a cold bar is no use on any.
fn is_usable(word: Word, wanted: Pattern) -> Bool {
  claim result == every place: Place {
    Int(temper.at_peak(steel.gain(word.text, place))) <= Int(wanted[place])
  }

  for place, shade in wanted {
    if Int(temper.at_peak(steel.gain(word.text, place))) > Int(shade) { return false }
  }

  true
}

proof fn only_usable_words_finish(bar: Bar, wanted: Pattern) {
  claim every word: Word {
    if finishes(bar, wanted, word) { is_usable(word, wanted) }
  }

  claim every first: Word {
    every second: Word {
      if finish_together(bar, wanted, first, second) {
        is_usable(first, wanted) and is_usable(second, wanted)
      }
    }
  }
}

fn usable_flames(wanted: Pattern) -> List<Flame> {
  claim every word: Word {
    not is_usable(word, wanted) or any flame in result { flame.word == word }
  }

  dictionary.all_words().filter(word => is_usable(word, wanted)).map(word => Flame(word))
}

// The heat that a flame adds to one letter and to its neighbors. An end is its own neighbor.
data Nearby { left: Int, own: Int, right: Int }

fn Flame.near(self, place: Place) -> Nearby {
  Nearby { left: @gains[left_of(place)], own: @gains[place], right: @gains[right_of(place)] }
}

// One letter's color after a turn, which is far cheaper to find than the whole next bar. As in
// `Bar.after`, the letter may be at its hottest before the turn, under the flame, or once rested.
fn color_after(bar: Bar, place: Place, gain: Nearby) -> Temper {
  claim every flame: Flame {
    if flame.near(place) == gain and bar.after(flame.word.text) returns _ {
      result == bar.after(flame.word.text).temper(place)
    }
  }

  left = bar.segments[left_of(place)].heat + gain.left
  own = bar.segments[place].heat + gain.own
  right = bar.segments[right_of(place)].heat + gain.right
  temper.at_peak(max(bar.segments[place].peak, max(own, steel.rested_heat(left, own, right))))
}

// Tries every word, and then every pair of words.
fn Sieve.short_way(self, bar: Bar, wanted: Pattern) -> List<Stroke>? {
  claim if result is some(way) { is_short_way(bar, wanted, way) }
  claim if result is none {
    none_finishes(bar, wanted, @flames)
      and every first in @flames { none_finishes(bar.after(first.word.text), wanted, @flames) }
  }

  if @last_word(bar, wanted) is some(word) { return [:word(word)] }
  for first in @flames {
    if @last_word(bar.after(first.word.text), wanted) is some(word) {
      return [:word(first.word), :word(word)]
    }
  }

  none
}

// Tries every wipe with every word after it, from the shortest wipes to the longest.
fn Sieve.wiped_way(self, bar: Bar, wanted: Pattern, wipes_left: Int) -> List<Stroke>? {
  claim if result is some(way) { is_wiped_way(bar, wanted, wipes_left, way) }
  claim if result is none {
    every stretch: Stretch { @is_no_use(bar, wanted, wipes_left, stretch) }
  }

  for reach in 0..longest_wipe {
    invariant every tried: Stretch {
      tried.last - tried.first >= reach or @is_no_use(bar, wanted, wipes_left, tried)
    }

    for first in 0..segment_count - reach {
      invariant every tried: Stretch {
        tried.last - tried.first != reach
          or tried.first >= first
          or @is_no_use(bar, wanted, wipes_left, tried)
      }

      stretch = Stretch { first, last: first + reach }
      if rag.refusal(bar, wipes_left, stretch) is not none { continue }
      if @last_word(bar.wiped(stretch), wanted) is some(word) {
        return [:wipe(stretch), :word(word)]
      }
    }
  }

  none
}

spec fn Sieve.is_no_use(
  self,
  bar: Bar,
  wanted: Pattern,
  wipes_left: Int,
  stretch: Stretch,
) -> Bool {
  not rag.allows(bar, wipes_left, stretch) or none_finishes(bar.wiped(stretch), wanted, @flames)
}

spec fn none_finishes(bar: Bar, wanted: Pattern, flames: [Flame]) -> Bool {
  every flame in flames { not finishes(bar, wanted, flame.word) }
}

// There can be tens of millions of pairs, and nearly all miss the letter that's hardest to color.
// So the flames are grouped by what they do to that letter, and a whole group is ruled out at once.
type Sieve { flames: [Flame], hardest_first: List<Place>, groups: Map<Nearby, List<Flame>> }
  claim @hardest_first.size == segment_count
  claim every flame in @flames { @groups.has(flame.near(@hardest_first[0])) }
  claim every gain, group in @groups {
    every flame in @flames { flame.near(@hardest_first[0]) != gain or group.has(flame) }
  }

fn Sieve.new(bar: Bar, wanted: Pattern, flames: [Flame]) -> Sieve {
  claim identical(result.flames, flames)

  hardest_first = all_places.sorted_by(
    place => flames.count(flame => color_after(bar, place, flame.near(place)) == wanted[place])
  )
  groups = flames.group_by(flame => flame.near(hardest_first[0]))
  Sieve { flames, hardest_first, groups }
}

// A word that would finish the bar.
fn Sieve.last_word(self, bar: Bar, wanted: Pattern) -> Word? {
  claim if result is some(word) {
    finishes(bar, wanted, word)
  } else {
    none_finishes(bar, wanted, @flames)
  }

  if is_spoiled(bar, wanted) { return none }
  (hardest, needed) = (@hardest_first[0], least_total_gain(bar, wanted))
  for gain, group in @groups {
    invariant every flame in @flames {
      _rest.has(flame.near(hardest)) or not finishes(bar, wanted, flame.word)
    }

    if color_after(bar, hardest, gain) != wanted[hardest] { continue }
    for flame in group {
      if flame.total_gain >= needed and flame.gives_colors(bar, wanted, @hardest_first) {
        return flame.word
      }
    }

    prove none_finishes(bar, wanted, group)
    prove every flame in @flames { flame.near(hardest) != gain or group.has(flame) }
  }

  none
}

// On a dense order, nearly every word has too little heat in all to finish the bar.
fn least_total_gain(bar: Bar, wanted: Pattern) -> Int {
  claim every flame: Flame {
    flame.total_gain >= result or not finishes(bar, wanted, flame.word)
  }

  if wanted.has(:gray) { return 0 }
  needed = all_places.sum(place => least_gain(bar, wanted, place))
  prove every flame: Flame {
    flame.total_gain >= needed or not finishes(bar, wanted, flame.word)
  } by {
    if finishes(bar, wanted, flame.word) {
      prove every place in all_places { least_gain(bar, wanted, place) <= flame.gains[place] } by {
        needs_least_gain(bar, wanted, flame, place)
      }

      sum_le(all_places, place => least_gain(bar, wanted, place), place => flame.gains[place])
    }
  }

  needed
}

// Heat that spreads from a neighbor can make straw, but no deeper color unless that neighbor is
// gray. So the flame itself has to make up the difference.
fn least_gain(bar: Bar, wanted: Pattern, place: Place) -> Int {
  (segment, needed) = (bar.segments[place], wanted[place].starts_at)
  if wanted[place] == :straw or segment.peak >= needed { 0 } else { needed - segment.heat }
}

proof fn needs_least_gain(bar: Bar, wanted: Pattern, flame: Flame, place: Place) {
  require finishes(bar, wanted, flame.word) and not wanted.has(:gray)
  claim least_gain(bar, wanted, place) <= flame.gains[place]

  (left, right) = (left_of(place), right_of(place))
  prove bar.segments[left].heat + flame.gains[left] < Temper.gray.starts_at
  prove bar.segments[right].heat + flame.gains[right] < Temper.gray.starts_at
  prove color_after(bar, place, flame.near(place)) == wanted[place]
}

fn Flame.gives_colors(self, bar: Bar, wanted: Pattern, places: [Place]) -> Bool {
  claim result == finishes(bar, wanted, @word)

  for place in places {
    if color_after(bar, place, @near(place)) != wanted[place] { return false }
  }

  // Few words get this far, so the whole turn can confirm it.
  bar.after(@word.text).pattern() == wanted
}

// Some strokes, and the bar and the wipes that they'd leave.
data Trial { strokes: List<Stroke>, bar: Bar, wipes_left: Int }

fn Trial.add(edit self, made: Stroke) {
  @strokes.push(made)
  @bar = made.made_on(@bar)
  if made is :wipe(_) { @wipes_left -= 1 }
}

// A beam search, which may miss a way.
fn long_way(bar: Bar, wanted: Pattern, flames: [Flame], wipes_left: Int) -> List<Stroke>? {
  var trials: List<Trial> = [Trial { strokes: [], bar, wipes_left }]
  for _ in 0..most_turns {
    trials = best_next(trials, wanted, flames)
    for trial in trials {
      if trial.bar.pattern() == wanted { return trial.strokes }
    }
  }

  none
}

data Move { trial_index: Int, flame_index: Int, wiped: Stretch?, shortfall: Int }

// The only wipe that's tried before a word is of the letters that it would otherwise overheat.
fn best_next(trials: [Trial], wanted: Pattern, flames: [Flame]) -> List<Trial> {
  var moves = List<Move>()
  for trial_index, trial in trials {
    if trial_index * flames.size >= most_tries_per_turn { break }
    for flame_index, flame in flames {
      wiped = flame.overheats(trial.bar, wanted)
      if wiped is some(stretch) and rag.refusal(trial.bar, trial.wipes_left, stretch) is not none {
        continue
      }

      shortfall = flame.shortfall(trial.bar, wanted, wiped)
      moves.push(Move { trial_index, flame_index, wiped, shortfall })
    }
  }

  moves.sort_by(move => move.shortfall)
  moves.truncate(most_trials)
  moves.map(move => {
    var trial = trials[move.trial_index]
    if move.wiped is some(stretch) { trial.add(:wipe(stretch)) }
    trial.add(:word(flames[move.flame_index].word))
    trial
  })
}

// The stretch from the first letter that this word would overheat to the last.
fn Flame.overheats(self, bar: Bar, wanted: Pattern) -> Stretch? {
  var found: Stretch? = none
  for place, segment in bar.segments {
    if Int(temper.at_peak(max(segment.heat + @gains[place], segment.peak))) > Int(wanted[place]) {
      found = Stretch.between(found?.first else place, place)
    }
  }

  found
}

// How far from a match this word would leave the bar, after any wipe. A pale letter counts for less
// as it warms, but for at least its color's heat until it has that color.
fn Flame.shortfall(self, bar: Bar, wanted: Pattern, wiped: Stretch?) -> Int {
  var total = 0
  for place, segment in bar.segments {
    heat = @gains[place] + if wiped?.has(place) == true { 0 } else { segment.heat }
    needed = wanted[place].starts_at
    if max(heat, segment.peak) < needed { total += 2 * needed - heat }
  }

  total
}
