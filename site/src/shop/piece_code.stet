// How a friend's piece is named in a link, as in "f-6d6f6f6e-z". The words are spelled out and not
// numbered, so the word list can grow. They're in hex, so that they can't be read at a glance.
import codec
import ../rules/piece { Piece }
import ../words/dictionary { Word }

const opening = "f-"

// Hex has no Z, so a code that's cut short can't pass for one with fewer or shorter words.
const ending = "-z"

pub fn of(sent: Piece) -> Text {
  claim identical(read(result), some(sent))

  proof words_read_back(sent.words)
  "{opening}{codec.hex(spelled(sent.words))}{ending}"
}

pub fn read(code: Str) -> Piece? {
  digits = try (try code.strip_prefix(opening)).strip_suffix(ending)
  text = try (try codec.from_hex(digits)).utf8()
  piece.made_by(try words_of(text))
}

fn spelled(words: [Word]) -> Text { words.map(word => word.text).join(" ") }

fn words_of(text: Str) -> List<Word>? {
  parts = text.split(' ').list()
  words = parts.filter_map(part => dictionary.find(part))
  if words.size == parts.size { words } else { none }
}

proof fn splits_into_words(words: [Word]) {
  require not words.is_empty()
  claim spelled(words).bytes.parts(' ') == words.map(word => word.text.bytes)

  if words.size > 1 { splits_into_words(words[..words.size - 1]) }
}

proof fn words_read_back(words: [Word]) {
  require not words.is_empty()
  claim words_of(spelled(words)) is some(found) and identical(found[..], words)

  splits_into_words(words)
}

pub proof fn codes_differ(one: Piece, other: Piece) {
  claim one == other or of(one) != of(other)

  words_read_back(one.words)
  words_read_back(other.words)
}
