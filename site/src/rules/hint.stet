// Gives a hint, which is the first word of a way to a perfect match, with any wipe before it.
import ../words/dictionary { Word }
import ./job { Job }
import ./search
import ./steel { Bar, Pattern, Place, Stretch }
import ./stroke { Stroke, worked }

// The job is along the customer's words, with no wipe, or one or two words would do.
pub spec fn needs_no_wipe(work: Job) -> Bool {
  stroke.of_words(work.order.recipe).starts_with(work.played)
    or search.has_short_way(work.bar, work.wanted())
}

// An unfinished job is owed a hint then, and also if one wipe and then one word would do.
pub spec fn is_owed(work: Job) -> Bool {
  not work.is_finished()
    and (needs_no_wipe(work) or search.has_wiped_way(work.bar, work.wanted(), work.wipes_left()))
}

// What a search found for one bar. Only `give`, which charges for the way, lets it out.
pub type Finding { bar: Bar, wanted: Pattern, wipes_left: Int, way: List<Stroke>? }
  claim search.misses_no_short_way(@bar, @wanted, @wipes_left, @way)

// This can take seconds, so it's apart from `give`, which runs while the ledger is being saved.
pub fn look(work: Job) -> Finding {
  claim result.is_for(work)

  (bar, wanted, wipes_left) = (work.bar, work.wanted(), work.wipes_left())
  Finding { bar, wanted, wipes_left, way: search.find_way(bar, wanted, wipes_left) }
}

pub fn Finding.is_for(self, work: Job) -> Bool {
  @bar == work.bar and @wanted == work.wanted() and @wipes_left == work.wipes_left()
}

fn is_along_recipe(work: Job) -> Bool {
  stroke.of_words(work.order.recipe).starts_with(work.played)
}

// Whether Hint can't answer until `look` has been run.
pub fn needs_search(work: Job) -> Bool {
  not work.is_finished()
    and work.way.is_empty()
    and not is_along_recipe(work)
    and not work.is_overheated()
}

// Hint can answer from this: the search was of this very bar, or there was none and none is needed.
pub spec fn is_enough_to_answer(found: Finding?, work: Job) -> Bool {
  if found is some(finding) { finding.is_for(work) } else { not needs_search(work) }
}

// The job gets a way if one is known or has been found. The next word of that way is the hint.
// `found` is none if there's been no search, and a search that failed is a Finding with no way.
pub fn give(edit work: Job, found: Finding?) {
  claim identical(work.order, old work.order) and identical(work.played, old work.played)
  claim work.is_finished() == old work.is_finished()

  // A way that's been offered is kept to, and a hint that offers nothing costs nothing.
  claim if work.way.is_empty() or not old work.way.is_empty() { identical(work, old work) }

  // Nor does one that was asked for on some other bar.
  claim is_enough_to_answer(found, old work) or identical(work, old work)

  // A hint that's owed is given, and has no wipe if it needs none.
  claim if is_owed(old work) and is_enough_to_answer(found, old work) { not work.way.is_empty() }
  claim if needs_no_wipe(old work) and old work.way.is_empty() {
    every made in work.way { made is :word(_) }
  }

  if work.is_finished() or not work.way.is_empty() { return }

  // Another tab may have changed the bar during the search.
  if found is some(finding) and not finding.is_for(work) { return }

  if is_along_recipe(work) {
    rest = stroke.of_words(work.order.recipe[work.played.size..])
    proof stroke.words_alone(work.order.recipe, work.played + rest)
    work.note_way(rest)
  } else if found is some(finding) and finding.way is some(way) {
    proof short_ways_are_taken(work, way)
    work.note_way(way)
  }
}

proof fn short_ways_are_taken(work: Job, way: [Stroke]) {
  claim if search.is_short_way(work.bar, work.wanted(), way) {
    stroke.is_way(work.order, work.played, way)
  }

  claim if search.is_wiped_way(work.bar, work.wanted(), work.wipes_left(), way) {
    stroke.is_way(work.order, work.played, way)
  }
}

// A word, and the stretch to wipe just before it.
pub data Offer { mark: Stretch?, word: Word }

pub fn offer(work: Job) -> Offer? {
  claim (result is none) == work.way.is_empty()
  claim every stretch: Stretch {
    (result?.mark == stretch) == (work.way.first() == Stroke.wipe(stretch))
  }

  match work.way {
    [:word(word), ..] => Offer { mark: none, word }
    [:wipe(stretch), :word(word), ..] => Offer { mark: stretch, word }
    else => none
  }
}

// No word of a hint's way overheats a letter, and there's no way where one is overheated already.
pub proof fn does_no_harm(work: Job, place: Place, taken: Size) {
  require not work.way.is_empty() and taken <= work.way.size
  require never_overflows(work.played + work.way)
  claim Int(worked(work.played + work.way[..taken]).temper(place))
    <= Int(work.order.sample.temper(place))

  colors_stay(work.played + work.way, work.played.size + taken, place)
}

spec fn never_overflows(strokes: [Stroke]) -> Bool {
  every turn in 0..strokes.size { strokes[turn].made_on(worked(strokes[..turn])) returns _ }
}

proof fn colors_stay(strokes: [Stroke], turn: Int, place: Place) {
  require 0 <= turn <= strokes.size and never_overflows(strokes)
  claim Int(worked(strokes[..turn]).temper(place)) <= Int(worked(strokes).temper(place))

  if turn < strokes.size { colors_stay(strokes, turn + 1, place) }
}
