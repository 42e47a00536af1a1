// Finds a good next word.
import ../words/dictionary { Word }
import ./job { Job }
import ./steel { Bar, Place, segment_count }

spec fn does_no_harm(work: Job, word: Word) -> Bool {
  every place: Place {
    Int(work.bar.after(word.text).temper(place))
      <= max(Int(work.bar.temper(place)), Int(work.order.sample.temper(place)))
  }
}

// The recipe's next word if the player has followed it so far, and otherwise a safe word that gets
// closer to the order. It's none if no safe word gets any closer.
pub fn next_word(work: Job) -> Word? {
  // A hint never takes a letter past its ordered color, or darkens one that's past it already.
  claim if result is some(word) { does_no_harm(work, word) }

  // A hint is the first step of a way to a perfect match, and there's one if two words would do.
  claim if result is some(word) {
    any rest: List<Word> { work.order.is_made_by(work.played + [word] + rest) }
  }

  claim every first: Word {
    every second: Word {
      result is not none
        or work.is_finished()
        or not work.order.is_made_by(work.played + [first, second])
    }
  }

  if from_recipe(work) is some(word) and is_safe(work, word) { return word }

  // One dose is enough to color steel, so the letters that were ordered bare are left out. One
  // that's overheated already may stand another dose, but that's a longer search, so it comes last.
  (wanted, made) = (work.order.sample.pattern(), work.bar.pattern())
  is_ordered = wanted.map(shade => shade != :bare)
  may_heat = List.filled_by(segment_count, place => is_ordered[place] or made[place] != :bare)
  best_of(work, words_within(is_ordered)) else best_of(work, words_within(may_heat))
}

fn best_of(work: Job, words: [Word]) -> Word? {
  claim if result is some(word) { does_no_harm(work, word) }

  closest = try words
    .filter(word => is_safe(work, word))
    .min_by(word => (shortfall(work, work.bar.after(word.text)), word.text.size))
  if shortfall(work, work.bar.after(closest.text)) < shortfall(work, work.bar) {
    closest
  } else {
    none
  }
}

fn from_recipe(work: Job) -> Word? {
  next = try work.order.recipe.get(work.played.size)
  if work.order.recipe[..work.played.size] == work.played { next } else { none }
}

// The words that have only the allowed letters.
fn words_within(is_allowed: [Bool]) -> List<Word> {
  dictionary.all_words().filter(word => word.text.bytes.all(letter => is_allowed[letter - 'a']))
}

fn is_safe(work: Job, word: Word) -> Bool {
  later = work.bar.after(word.text)
  for place in 0..segment_count {
    limit = max(Int(work.bar.temper(place)), Int(work.order.sample.temper(place)))
    if Int(later.temper(place)) > limit { return false }
  }

  true
}

// How far a bar's peaks are, in all, from reaching the ordered colors.
fn shortfall(work: Job, bar: Bar) -> Int {
  var total = 0
  for place, segment in bar.segments {
    total += max(work.order.sample.temper(place).starts_at - segment.peak, 0)
  }

  total
}
