// A stroke is a word or a wipe, which are the only things that change a bar.
import ../words/dictionary { Word }
import ./order { Order, outcome }
import ./rag { wipes_per_bar }
import ./steel { Bar, Place, Stretch }

pub type Stroke = word(Word) | wipe(Stretch)

pub fn of_words(words: [Word]) -> List<Stroke> { words.map(word => Stroke.word(word)) }

pub fn words_in(strokes: [Stroke]) -> List<Word> {
  claim of_words(result) == strokes.filter(stroke => stroke is :word(_))

  strokes.filter_map(stroke => if stroke is :word(word) { some(word) } else { none })
}

pub fn wipe_count(strokes: [Stroke]) -> Int { strokes.count(stroke => stroke is :wipe(_)) }

pub fn Stroke.made_on(self, bar: Bar) -> Bar {
  match self {
    :word(word) => bar.after(word.text)
    :wipe(stretch) => bar.wiped(stretch)
  }
}

// What a fresh bar becomes under these strokes, one after another.
pub spec fn worked(strokes: [Stroke]) -> Bar {
  last = strokes.last() else return Bar()
  earlier = worked(strokes[..strokes.size - 1])
  match last {
    :word(word) => earlier.after(word.text)
    :wipe(stretch) => earlier.wiped(stretch)
  }
}

// A bar that's worked without the rag is the one that an order's words would make.
pub proof fn words_alone(words: [Word], strokes: [Stroke]) {
  require strokes.size == words.size
  require every at in 0..words.size { strokes[at] == Stroke.word(words[at]) }
  claim identical(worked(strokes), outcome(words))

  if words.size > 0 {
    words_alone(words[..words.size - 1], strokes[..words.size - 1])
  }
}

// These strokes give every letter of a fresh bar its ordered color.
pub spec fn fills(order: Order, strokes: [Stroke]) -> Bool {
  every place: Place { worked(strokes).temper(place) == order.sample.temper(place) }
}

// Each wipe is one that the rag allows on the bar that it meets.
pub spec fn wipes_are_allowed(strokes: [Stroke]) -> Bool {
  every at in 0..strokes.size {
    if strokes[at] is :wipe(stretch) {
      used = strokes[..at].count(stroke => stroke is :wipe(_))
      rag.allows(worked(strokes[..at]), wipes_per_bar - used, stretch)
    }
  }
}

// No wipe is refused, and nothing comes after a match.
pub spec fn can_be_played(order: Order, strokes: [Stroke]) -> Bool {
  wipes_are_allowed(strokes) and every at in 0..strokes.size { not fills(order, strokes[..at]) }
}

// After `played`, the way ends in a match with no wipe refused. A hint has room for one wipe before
// its word, so each of the way's wipes has a word straight after it.
pub spec fn is_way(order: Order, played: [Stroke], way: [Stroke]) -> Bool {
  fills(order, played + way)
    and wipes_are_allowed(played + way)
    and every at in 0..way.size { way[at] is :word(_) or way.get(at + 1) is some(:word(_)) }
}

// The bar that these strokes make, or none if the rag refuses one of them.
pub fn try_out(strokes: [Stroke]) -> Bar? {
  claim (result is not none) == wipes_are_allowed(strokes)
  claim if result is some(made) { identical(made, worked(strokes)) }

  var bar = Bar()
  for at, next in strokes {
    invariant identical(bar, worked(strokes[..at])) and wipes_are_allowed(strokes[..at])

    wipes_left = wipes_per_bar - wipe_count(strokes[..at])
    if next is :wipe(stretch) and rag.refusal(bar, wipes_left, stretch) is not none { return none }
    bar = next.made_on(bar)
  }

  bar
}
