import codec
import sha256
import ../words/dictionary { Word }
import ./job { Job }
import ./order { Order }

pub fn words(text: Str) -> List<Word> {
  text.words().list().map(part => dictionary.find(part) else panic("that isn't a listed word"))
}

// A job on the order that `recipe` makes, once the words of `played` have been tried on it.
pub fn job_after(recipe: Str, played: Str) -> Job {
  var job = Job(Order(words(recipe)))
  for word in words(played) { job.play(word) }
  job
}

pub fn fingerprint(text: Str) -> Text { codec.hex(sha256.sha256(text)[..8]) }
