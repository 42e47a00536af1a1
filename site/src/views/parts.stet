// Small views that several screens use.
import ../rules/job { Stars }
import ../words/dictionary { Word }

pub view WordList(words: [Word], ...ol) {
  <ol class="words" ...>
    for turn, word in words key turn { <li>{word.text}</li> }
  </ol>
}

pub view StarRow(earned: Stars) {
  <span class="stars" role="img" aria-label="{earned} of 3 stars">
    for star in 1..=3 { <span class.earned={star <= earned}>"★"</span> }
  </span>
}
