// A player's own bar, as an order that can be sent to a friend.
import ../words/dictionary { Word }
import ./job { Job }
import ./order { Order, outcome }
import ./steel { Bar, Place }
import ./stroke { Stroke }

pub const most_words = 12

// Why a bar can't be sent.
pub type Flaw = no_color | gray | too_many_words | needs_rag

// The bar has some color and no gray, and took twelve words at most.
pub spec fn is_fit(bar: Bar, word_count: Int) -> Bool {
  word_count <= 12
    and (any place: Place { bar.temper(place) != :bare })
    and every place: Place { bar.temper(place) != :gray }
}

fn flaw_in(bar: Bar, word_count: Int) -> Flaw? {
  claim (result is none) == is_fit(bar, word_count)

  if bar.pattern().all(shade => shade == :bare) { return :no_color }
  if bar.pattern().has(:gray) { return :gray }
  if word_count > most_words { :too_many_words } else { none }
}

pub type Piece { pub readonly words: List<Word> }
  // This holds even of a piece from a link that someone has made up.
  claim is_fit(outcome(@words), @words.size)

pub fn Piece.order(self) -> Order {
  claim result.recipe == @words and is_fit(result.sample, result.recipe.size)

  Order(@words)
}

pub fn made_by(words: [Word]) -> Piece? {
  claim (result is not none) == is_fit(outcome(words), words.size)
  claim if result is some(made) { made.words == words }

  if flaw_in(Order(words).sample, words.size) is none { Piece { words } } else { none }
}

spec fn look_alike(one: Bar, other: Bar) -> Bool {
  every place: Place { one.temper(place) == other.temper(place) }
}

pub fn of(work: Job) -> Piece {
  claim succeeds
    == (is_fit(work.bar, work.word_count())
      and look_alike(outcome(stroke.words_in(work.played)), work.bar))

  // The order has exactly the bar's colors, and its customer's words are those that were fired.
  claim if succeeds {
    look_alike(result.order().sample, work.bar)
      and stroke.of_words(result.order().recipe) == work.played.filter(made => made is :word(_))
  }

  // Nobody who has left the rag alone is refused on its account.
  claim if work.wipe_count() == 0 { succeeds == is_fit(work.bar, work.played.size) }

  words = stroke.words_in(work.played)
  prove words.size == work.word_count()
  prove if work.wipe_count() == 0 { identical(work.bar, outcome(words)) } by {
    prove stroke.of_words(words) == work.played
    stroke.words_alone(words, work.played)
  }

  if flaw_in(work.bar, words.size) is some(flaw) { fail flaw }

  // Every order is made by words alone, so a pattern that took the rag can't be one.
  if Order(words).sample.pattern() != work.bar.pattern() { fail Flaw.needs_rag }
  Piece { words }
}
