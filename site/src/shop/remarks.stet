// Puts bars into words, for the lines of advice and for people who can't see the canvas.
import ../rules/bands
import ../rules/job { Fit, Job }
import ../rules/piece { Flaw, most_words }
import ../rules/rag { Refusal, longest_wipe }
import ../rules/steel { Bar, Place, Stretch }
import ../rules/temper { Temper }
import ../words/dictionary { Word }

// A bar's colors, as in "straw M; bronze N–O".
fn colors(bar: Bar) -> Text {
  pattern = bar.pattern()
  shown = Temper.all.filter(shade => shade != :bare and pattern.has(shade))
  if shown.is_empty() { return "all bare" }
  shown.map(shade => "{shade.name} {bands.letters_with(pattern, shade)}").join("; ")
}

pub fn both_bars(work: Job) -> Text {
  "Order: {colors(work.order.sample)}. Yours: {colors(work.bar)}."
}

fn letters_that_are(fit: Fit, work: Job) -> Text { bands.letters_with(work.fits(), fit) }

// What's left to do, and what can't be undone.
pub fn standing(work: Job) -> Text {
  (under, over) = (letters_that_are(:under, work), letters_that_are(:over, work))
  if not over.is_empty() {
    return "Overheated for good: {over}. Carry on, or take a fresh bar."
  }

  if under.is_empty() { "Every color matches." } else { "Still needs heat: {under}." }
}

// What a word would do if it were fired now, or just after a wipe.
pub fn forecast(work: Job, word: Word, wiped: Stretch? = none) -> Text {
  var name = word.text.upper_ascii(), bar = work.bar
  if wiped is some(stretch) {
    name = "With {stretch.letters()} wiped, {name}"
    bar = bar.wiped(stretch)
  }

  (now, later) = (work.fits(), job.fits(bar.after(word.text), work.order.sample))
  if later.all(fit => fit == :matched) { return "{name} would finish the order!" }
  (spoiled, finished) = (newly(:over, now, later), newly(:matched, now, later))
  if not spoiled.is_empty() { return "Careful: {name} would overheat {spoiled}." }
  if not finished.is_empty() { return "{name} would finish {finished}." }
  "{name} would warm the bar, but finish no letter."
}

fn newly(fit: Fit, now: [Fit], later: [Fit]) -> Text {
  bands.letters_with(List.filled_by(now.size, at => later[at] == fit and now[at] != fit), true)
}

// The advice while a stretch is marked.
pub fn on_mark(work: Job, stretch: Stretch, typed: Word?) -> Text {
  if work.refusal(stretch) is some(reason) { return no_wipe(reason, stretch) }
  word = typed else return "{stretch.letters()} is marked. Wipe it now, or as you fire a word."
  forecast(work, word, wiped: stretch)
}

const no_wipes_left = "No wipes are left for this bar."

pub fn no_wipe(reason: Refusal, stretch: Stretch) -> Text {
  match reason {
    :finished => "A finished bar takes no wipes."
    :none_left => no_wipes_left
    :too_long =>
      "{stretch.letters()} is too long to wipe. The rag covers {longest_wipe} letters at most."
    :cold => "{stretch.letters()} has no heat to wipe."
  }
}

// The reply to Wipe when nothing is marked.
pub fn no_mark(work: Job) -> Text {
  if work.wipes_left() == 0 {
    no_wipes_left
  } else {
    "Mark a stretch first: drag along the bar, or pick its ends."
  }
}

pub const looking = "Looking for a way…"

// The search can miss a long way, so finding none doesn't mean that the bar is lost.
pub fn no_hint(work: Job) -> Text {
  // The player is told to start over only when a letter is past saving.
  claim result.contains("fresh bar") == any place: Place {
    Int(work.bar.temper(place)) > Int(work.order.sample.temper(place))
  }

  if work.is_overheated() {
    "No way to a perfect match was found: a letter is overheated. Try a fresh bar."
  } else {
    "No way to a perfect match was found. Asking cost nothing."
  }
}

pub const third_star_gone = "The third star is gone, since this order has had help."

// What a bar took, as in "2 words, 1 wipe, par 2".
pub fn tally(work: Job) -> Text {
  wipes = if work.wipe_count() > 0 {
    ", {work.wipe_count().with_noun("wipe", "wipes")}"
  } else {
    ""
  }

  "{work.word_count().with_noun("word", "words")}{wipes}, par {work.order.par()}"
}

// What the customer makes of a finished bar.
pub fn appraisal(work: Job) -> Text {
  if not work.is_match() { return faults(work) }
  praise = "Every color matches, in {work.word_count().with_noun("word", "words")}."
  if work.stars() == 3 { return praise }
  if work.help == :before_finish { return "{praise} {third_star_gone}" }
  "{praise} The third star takes {work.order.par()} or fewer, with no help."
}

fn faults(work: Job) -> Text {
  (under, over) = (letters_that_are(:under, work), letters_that_are(:over, work))
  var sentences = List<Text>()
  if not over.is_empty() { sentences.push("Overheated: {over}.") }
  if not under.is_empty() { sentences.push("Too pale: {under}.") }
  sentences.join(" ")
}

pub fn no_sending(flaw: Flaw) -> Text {
  reason: Text = match flaw {
    :no_color => "it has no color."
    :gray => "it has gray in it, which nobody orders."
    :too_many_words => "it took too many words. An order has {most_words} at most."
    :needs_rag => "its colors took the rag. An order is made by words alone."
  }

  "This bar can't be sent, since {reason}"
}

// Why the forge won't take this text, which isn't on the list.
pub fn no_word(text: Str) -> Text {
  if text.is_empty() { return "Type a word first." }
  if not text.bytes.all(letter => letter is 'a'..='z') {
    return "Use one word, with only the letters A to Z."
  }

  "“{text}” isn't on the smithy's word list."
}
