// Finds a good next word.
import ../words/dictionary { Word }
import ./job { Job }
import ./steel { Bar, Place, segment_count }

// The recipe's next word if the player has followed it so far, and otherwise the safe word that
// gets closest to the order. It's none if no safe word gets any closer.
pub fn next_word(work: Job) -> Word? {
  // A hint never takes a letter past its ordered color.
  claim if result is some(word) {
    every place: Place {
      Int(work.bar.after(word.text).temper(place))
        <= max(Int(work.bar.temper(place)), Int(work.order.sample.temper(place)))
    }
  }

  if from_recipe(work) is some(word) and is_safe(work, word) { return word }
  closest = try likely_words(work)
    .filter(word => is_safe(work, word))
    .min_by(word => (shortfall(work, work.bar.after(word.text)), word.text.size))
  if shortfall(work, work.bar.after(closest.text)) < shortfall(work, work.bar) {
    closest
  } else {
    none
  }
}

fn from_recipe(work: Job) -> Word? {
  next = try work.order.recipe.get(work.played.size)
  if work.order.recipe[..work.played.size] == work.played { next } else { none }
}

// One dose is enough to color steel, so this leaves out the words with a letter that must stay
// bare.
fn likely_words(work: Job) -> List<Word> {
  (wanted, made) = (work.order.sample.pattern(), work.bar.pattern())
  dictionary.all_words().filter(
    word => word.text.bytes.all(
      letter => wanted[letter - 'a'] != :bare or made[letter - 'a'] != :bare
    )
  )
}

fn is_safe(work: Job, word: Word) -> Bool {
  later = work.bar.after(word.text)
  for place in 0..segment_count {
    limit = max(Int(work.bar.temper(place)), Int(work.order.sample.temper(place)))
    if Int(later.temper(place)) > limit { return false }
  }

  true
}

// How far a bar's peaks are, in all, from reaching the ordered colors.
fn shortfall(work: Job, bar: Bar) -> Int {
  var total = 0
  for place, segment in bar.segments {
    total += max(work.order.sample.temper(place).starts_at - segment.peak, 0)
  }

  total
}
