// Puts bars into words, for the lines of advice and for people who can't see the canvas.
import ../rules/bands
import ../rules/job { Fit, Job }
import ../rules/steel { Bar }
import ../rules/temper { Temper }
import ../words/dictionary { Word }

// A bar's colors, as in "straw M; bronze N–O".
pub fn colors(bar: Bar) -> Text {
  pattern = bar.pattern()
  shown = Temper.all.filter(shade => shade != :bare and pattern.has(shade))
  if shown.is_empty() { return "all bare" }
  shown.map(shade => "{shade.name} {bands.letters_with(pattern, shade)}").join("; ")
}

// What's left to do, and what can't be undone.
pub fn standing(work: Job) -> Text {
  (under, over) =
    (bands.letters_with(work.fits(), Fit.under), bands.letters_with(work.fits(), Fit.over))
  if not over.is_empty() {
    return "Overheated for good: {over}. Carry on, or take a fresh bar."
  }

  if under.is_empty() { "Every color matches." } else { "Still needs heat: {under}." }
}

// What a word would do if it were fired now.
pub fn forecast(work: Job, word: Word) -> Text {
  (name, now) = (word.text.upper_ascii(), work.fits())
  later = job.fits(work.bar.after(word.text), work.order.sample)
  if later.all(fit => fit == :matched) { return "{name} would finish the order!" }
  (spoiled, finished) = (newly(:over, now, later), newly(:matched, now, later))
  if not spoiled.is_empty() { return "Careful: {name} would overheat {spoiled}." }
  if not finished.is_empty() { return "{name} would finish {finished}." }
  "{name} would warm the bar, but finish no letter."
}

fn newly(fit: Fit, now: [Fit], later: [Fit]) -> Text {
  bands.letters_with(List.filled_by(now.size, at => later[at] == fit and now[at] != fit), true)
}

// Why the forge won't take this text, which isn't on the list.
pub fn refusal(text: Str) -> Text {
  if text.is_empty() { return "Type a word first." }
  if not text.bytes.all(letter => letter is 'a'..='z') {
    return "Use one word, with only the letters A to Z."
  }

  "“{text}” isn't on the smithy's word list."
}
