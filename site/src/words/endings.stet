// The regular endings of English, so that the word lists only need each word's plain form. A word
// that these rules would misspell is in others.txt or added/, with its forms written out.

fn is_vowel(letter: u8) -> Bool { letter is 'a' | 'e' | 'i' | 'o' | 'u' }

// The "carr" of "carry", whose y turns into i. The y of "play" stays, so that gives none.
fn before_y(word: Str) -> Str? {
  stem = try word.strip_suffix("y")
  if is_vowel(try stem.bytes.last()) { none } else { stem }
}

// A word of one syllable doubles its last consonant after a lone vowel, as "stop" does.
fn doubled(word: Str) -> Text {
  sounds = word.replace("qu", "q")
  [.., vowel, last] = sounds.bytes else return word
  is_short = sounds.bytes.count(is_vowel) == 1 and is_vowel(vowel)
  if is_short and last is not 'w' | 'x' | 'y' { "{word}{Char(last)}" } else { word }
}

pub fn with_s(word: Str) -> Text {
  if before_y(word) is some(stem) { return "{stem}ies" }
  hisses = ["s", "x", "z", "ch", "sh"].any(ending => word.ends_with(ending))
  if hisses { "{word}es" } else { "{word}s" }
}

// Adds "ed", "er" or "est".
pub fn with_e_ending(word: Str, ending: Str) -> Text {
  if before_y(word) is some(stem) { return "{stem}i{ending}" }
  if word.strip_suffix("e") is some(stem) { return "{stem}{ending}" }
  "{doubled(word)}{ending}"
}

pub fn with_ing(word: Str) -> Text {
  if word.strip_suffix("ie") is some(stem) { return "{stem}ying" }
  keeps_e = ["ee", "oe", "ye"].any(ending => word.ends_with(ending))
  if not keeps_e and word.strip_suffix("e") is some(stem) { return "{stem}ing" }
  "{doubled(word)}ing"
}

expect ["bar", "torch", "ruby", "day"].map(with_s) == ["bars", "torches", "rubies", "days"]

expect ["forge", "fan", "fry", "heat", "glow", "quip"].map(word => with_e_ending(word, "ed"))
  == ["forged", "fanned", "fried", "heated", "glowed", "quipped"]

expect ["blaze", "see", "tie", "hit", "temper"].map(with_ing)
  == ["blazing", "seeing", "tying", "hitting", "tempering"]
