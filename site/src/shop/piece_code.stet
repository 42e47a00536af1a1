// How a friend's piece is named in a link, as in "f-6d6f6f6e-z". The words are spelled out and not
// numbered, so the word list can grow. They're in hex, so that they can't be read at a glance.
import codec
import ../rules/piece { Piece }
import ../words/dictionary { Word }

const opening = "f-"

// Hex has no Z, so a code that's cut short can't pass for one with fewer or shorter words.
const ending = "-z"

pub fn of(sent: Piece) -> Text { "{opening}{codec.hex(spelled(sent.words))}{ending}" }

pub fn read(code: Str) -> Piece? {
  digits = try (try code.strip_prefix(opening)).strip_suffix(ending)
  text = try (try codec.from_hex(digits)).utf8()
  piece.made_by(try words_of(text))
}

fn spelled(words: [Word]) -> Text { words.map(word => word.text).join(" ") }

fn words_of(text: Str) -> List<Word>? {
  var words = List<Word>()
  for part in text.split(' ') { words.push(try dictionary.find(part)) }
  words
}
