// The built-in list of words.
import ./endings { with_e_ending, with_ing, with_s }

const nouns: Str = embed "nouns.txt"
const verbs: Str = embed "verbs.txt"
const irregular_verbs: Str = embed "irregular_verbs.txt"
const adjectives: Str = embed "adjectives.txt"
const others: Str = embed "others.txt"

// Each file here is a batch of words that was added later, with all its forms written out.
const batches = embed "added/"

// `find` searches by halves, so it relies on this order.
type Alphabetical { texts: List<Text> }
  claim every later in 0..@texts.size {
    every earlier in 0..later { @texts[earlier] <= @texts[later] }
  }
  // A saved wipe has a space in it, so no word can be taken for one.
  claim every text in @texts { not text.has(' ') }

// Every word that can be played, once each.
const listed: Alphabetical = spell_out(batches)

fn spell_out(added: [(Str, [u8])]) -> Alphabetical {
  var found = List<Text>()
  for word in others.words() { found.push(word) }
  for noun in nouns.words() { found.append([noun, with_s(noun)]) }
  for verb in irregular_verbs.words() { found.append([verb, with_s(verb), with_ing(verb)]) }
  for verb in verbs.words() {
    found.append([verb, with_s(verb), with_ing(verb), with_e_ending(verb, "ed")])
  }

  for plain in adjectives.words() {
    found.append([plain, with_e_ending(plain, "er"), with_e_ending(plain, "est")])
  }

  for (_, batch) in added {
    for word in batch.words() { found.push(word.utf8() else panic("a batch is text")) }
  }

  found.sort()
  found.dedup()
  if found.any(word => word.has(' ')) { panic("words are split at spaces") }
  Alphabetical { texts: found }
}

// Only this module can make a Word, so whatever holds one holds a word from the list.
pub type Word { pub readonly text: Text }
  claim listed.texts.has(@text)

pub fn all_words() -> List<Word> { listed.texts.map(text => Word { text }) }

fn first_at_or_after(text: Str) -> Int { listed.texts.partition_point(word => word < text) }

pub fn find(text: Str) -> Word? {
  claim if result is some(word) { word.text == text }
  claim (result is not none) == listed.texts.has(text)

  if listed.texts.get(first_at_or_after(text)) == text { Word { text } } else { none }
}

// The longer words that begin with `start`, shortest first.
pub fn completions(start: Str) -> List<Word> {
  var found = List<Word>()
  for text in listed.texts[first_at_or_after(start)..] {
    if not text.starts_with(start) { break }
    if text != start { found.push(Word { text }) }
  }

  found.sorted_by(word => word.text.size)
}

// Plain nouns and verbs of middling length, which are fair to make an order from.
pub fn everyday_words() -> List<Word> {
  plain = nouns.words().list() + verbs.words().list()
  plain.filter(text => 4 <= text.size <= 7).filter_map(find)
}
