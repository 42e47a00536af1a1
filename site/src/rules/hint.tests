import ../shop/customers { Customer }
import ./helpers { job_after, words }

test "hints follow the recipe for as long as the player does" {
  expect next_word(job_after("hedge leek onion", ""))?.text == "hedge"
  expect next_word(job_after("hedge leek onion", "hedge leek"))?.text == "onion"
}

test "off the recipe, the hint is the shortest word that gets closest" {
  // Only M and Y still need heat.
  expect next_word(job_after("myself", "self"))?.text == "my"
}

test "there's no hint when no word can help" {
  expect next_word(job_after("moon", "moons")) is none
}

test "there's no hint when some words are safe, but none gets closer" {
  // A is already overheated, and M, N and O have their colors.
  work = job_after("moon", "hay moon hay hay")
  expect not work.fits().has(:under) and is_safe(work, words("on")[0])
  expect next_word(work) is none
}

test "a hint may use a letter that's already overheated, if it makes that no worse" {
  // A and B were ordered bare, and have cooled since BANANA.
  expect next_word(job_after("jig", "banana go"))?.text == "jab"
}

test "a player who has left the recipe isn't given its next word" {
  expect next_word(job_after("my us", "us"))?.text == "my"
}

test "a hint stays off the overheated letters when it can" {
  // EX would get as close.
  expect next_word(job_after("box", "eerie bob"))?.text == "ox"
}

// The word spoils nothing, and takes some letter that's still too pale to a new high.
fn would_help(work: Job, word: Word) -> Bool {
  later = work.bar.after(word.text)
  var gets_closer = false
  for place, fit in work.fits() {
    (shade, wanted) = (later.temper(place), work.order.sample.temper(place))
    if Int(shade) > Int(wanted) and shade != work.bar.temper(place) { return false }
    if fit == :under and later.segments[place].peak > work.bar.segments[place].peak {
      gets_closer = true
    }
  }

  gets_closer
}

test "every hint helps, and they end only when no word on the whole list would" (
  customer: Customer,
  pick: u16,
) {
  set_time_limit(120s)
  listed = dictionary.all_words()
  var work = job_after(customer.recipe, listed[Int(pick) * 7919 % listed.size].text)
  while next_word(work) is some(word) {
    expect would_help(work, word)
    work.play(word)
  }

  expect listed.first_where(word => would_help(work, word)) is none
}

test "once a hint has offered a word, hints alone end in a perfect match" (
  customer: Customer,
  pick: u16,
) {
  set_time_limit(120s)
  var work = job_after(customer.recipe, "")
  harmless = dictionary.all_words().filter(word => is_safe(work, word))
  work.play(harmless[Int(pick) * 7919 % harmless.size])
  was_offered = next_word(work) is not none
  while next_word(work) is some(word) { work.play(word) }
  expect work.is_match() or not was_offered
}
