// A player's own bar, as an order that can be sent to a friend.
import ../words/dictionary { Word }
import ./job { Job }
import ./order { Order, outcome }
import ./steel { Bar, Place }
import ./stroke

pub const most_words = 12

// Why a bar can't be sent.
pub type Flaw = no_color | gray | too_many_words | needs_rag

// The bar has some color and no gray, and took twelve words at most.
spec fn is_fit(bar: Bar, word_count: Int) -> Bool {
  word_count <= 12
    and (any place: Place { bar.temper(place) != :bare })
    and every place: Place { bar.temper(place) != :gray }
}

fn flaw_in(bar: Bar, word_count: Int) -> Flaw? {
  if bar.pattern().all(shade => shade == :bare) { return :no_color }
  if bar.pattern().has(:gray) { return :gray }
  if word_count > most_words { :too_many_words } else { none }
}

pub type Piece { pub readonly words: List<Word> }
  // This holds even of a piece from a link that someone has made up.
  claim is_fit(outcome(@words), @words.size)

pub fn Piece.order(self) -> Order { Order(@words) }

pub fn made_by(words: [Word]) -> Piece? {
  if flaw_in(Order(words).sample, words.size) is none { Piece { words } } else { none }
}

pub fn of(work: Job) -> Piece {
  words = stroke.words_in(work.played)
  if flaw_in(work.bar, words.size) is some(flaw) { fail flaw }

  // Every order is made by words alone, so a pattern that took the rag can't be one.
  if Order(words).sample.pattern() != work.bar.pattern() { fail Flaw.needs_rag }
  Piece { words }
}
