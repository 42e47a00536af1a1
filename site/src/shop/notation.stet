// How strokes are saved: a word as itself, and a wipe as in "wipe M-P". They share one list of
// texts, so a wipe keeps its place among the words.
import ../rules/steel { Place, Stretch, letter_at }
import ../rules/stroke { Stroke }
import ../words/dictionary

const wipe_prefix = "wipe "

fn text_of(made: Stroke) -> Text {
  claim stroke_of(result) == made

  match made {
    :word(word) => word.text
    :wipe(stretch) => "{wipe_prefix}{letter_at(stretch.first)}-{letter_at(stretch.last)}"
  }
}

fn stroke_of(text: Str) -> Stroke? {
  ends = text.strip_prefix(wipe_prefix) else return :word(try dictionary.find(text))
  [from, '-', to] = ends.bytes else return none
  (first, last) = (try Place.of(Int(from) - 'A'), try Place.of(Int(to) - 'A'))
  if first <= last { :wipe(Stretch { first, last }) } else { none }
}

pub fn strokes_of(texts: [Text]) -> List<Stroke> { texts.filter_map(text => stroke_of(text)) }

pub fn texts_of(strokes: [Stroke]) -> List<Text> {
  claim strokes_of(result) == strokes and wipe_count(result) == stroke.wipe_count(strokes)

  strokes.map(text_of)
}

// How many wipes are written here, even if they name no stretch.
pub fn wipe_count(texts: [Text]) -> Int { texts.count(text => text.starts_with(wipe_prefix)) }
