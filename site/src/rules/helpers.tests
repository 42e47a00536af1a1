import codec
import sha256
import ../words/dictionary { Word }
import ./job { Job }
import ./order { Order }
import ./steel { Bar, Stretch }
import ./stroke { Stroke }

pub fn words(text: Str) -> List<Word> {
  text.words().list().map(part => dictionary.find(part) else panic("that isn't a listed word"))
}

// Turns a generated number into a place in a list of words. Such numbers are mostly small, and the
// list is alphabetical, so a large prime scatters them, or most words would begin with A.
pub fn picked_index(pick: u16, count: Int) -> Int { Int(pick) * 7919 % count }

pub fn picked_word(pick: u16, choices: [Word]) -> Word { choices[picked_index(pick, choices.size)] }

// Reads a stretch such as "M-P" or "P".
pub fn stretch_of(text: Str) -> Stretch {
  Stretch.between(text[0] - 'A', text[text.size - 1] - 'A')
}

pub fn heats_at(bar: Bar, letters: Str) -> List<Int> {
  stretch = stretch_of(letters)
  bar.segments[stretch.first..=stretch.last].map(segment => segment.heat)
}

// Reads words and wipes, as in "no M-P moon".
pub fn strokes(text: Str) -> List<Stroke> {
  text.words().list().map(part => {
    if part[0] is 'A'..='Z' { Stroke.wipe(stretch_of(part)) } else { Stroke.word(words(part)[0]) }
  })
}

pub fn spelled(made: [Stroke]) -> Text {
  made
    .map(one => match one {
      :word(word) => word.text
      :wipe(stretch) => stretch.letters()
    })
    .join(" ")
}

// A job on the order that `recipe` makes, once the strokes of `played` have been tried on it.
pub fn job_after(recipe: Str, played: Str) -> Job {
  var job = Job(Order(words(recipe)))
  for made in strokes(played) { job.play(made) }
  job
}

pub fn fingerprint(text: Str) -> Text { codec.hex(sha256.sha256(text)[..8]) }
