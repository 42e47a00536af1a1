// Looks for words and wipes that would give a bar the wanted colors. This file says what the search
// promises, and its parts do the looking.
import ../words/dictionary { Word }
import ./rag { longest_wipe }
import ./steel { Bar, Pattern, Place, Stretch, left_of, right_of, segment_count }
import ./stroke { Stroke }
import ./temper { Temper }

part search/flame, search/sieve, search/beam

spec fn finishes(bar: Bar, wanted: Pattern, word: Word) -> Bool {
  bar.after(word.text) returns _
    and every place: Place { bar.after(word.text).temper(place) == wanted[place] }
}

spec fn finish_together(bar: Bar, wanted: Pattern, first: Word, second: Word) -> Bool {
  bar.after(first.text) returns _ and finishes(bar.after(first.text), wanted, second)
}

pub spec fn has_short_way(bar: Bar, wanted: Pattern) -> Bool {
  any first: Word {
    finishes(bar, wanted, first) or any second: Word { finish_together(bar, wanted, first, second) }
  }
}

pub spec fn is_short_way(bar: Bar, wanted: Pattern, way: [Stroke]) -> Bool {
  match way {
    [:word(only)] => finishes(bar, wanted, only)
    [:word(first), :word(second)] => finish_together(bar, wanted, first, second)
    else => false
  }
}

pub spec fn has_wiped_way(bar: Bar, wanted: Pattern, wipes_left: Int) -> Bool {
  any stretch: Stretch {
    rag.allows(bar, wipes_left, stretch)
      and any word: Word { finishes(bar.wiped(stretch), wanted, word) }
  }
}

pub spec fn is_wiped_way(bar: Bar, wanted: Pattern, wipes_left: Int, way: [Stroke]) -> Bool {
  way is [:wipe(stretch), :word(word)]
    and rag.allows(bar, wipes_left, stretch)
    and finishes(bar.wiped(stretch), wanted, word)
}

// A way of one word or two is found if there is one, or failing that, of one wipe and one word.
pub spec fn misses_no_short_way(
  bar: Bar,
  wanted: Pattern,
  wipes_left: Int,
  found: List<Stroke>?,
) -> Bool {
  if has_short_way(bar, wanted) {
    found is some(way) and is_short_way(bar, wanted, way)
  } else if has_wiped_way(bar, wanted, wipes_left) {
    found is some(way) and is_wiped_way(bar, wanted, wipes_left, way)
  }
}

pub fn find_way(bar: Bar, wanted: Pattern, wipes_left: Int) -> List<Stroke>? {
  claim misses_no_short_way(bar, wanted, wipes_left, result)

  if bar.is_overheated(wanted) { return none }
  flames = usable_flames(wanted)
  sieve = Sieve(bar, wanted, flames)
  if sieve.short_way(bar, wanted) is some(way) { return way }
  proof only_usable_words_finish(bar, wanted)
  prove not has_short_way(bar, wanted)

  if sieve.wiped_way(bar, wanted, wipes_left) is some(way) { return way }
  prove not has_wiped_way(bar, wanted, wipes_left)

  // Words alone get a long search of their own, so that wiped bars can't crowd their way out.
  long_way(bar, wanted, flames, 0)
    else if wipes_left > 0 { long_way(bar, wanted, flames, wipes_left) } else { none }
}
