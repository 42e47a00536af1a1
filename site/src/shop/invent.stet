// Makes up orders, by playing random words and keeping the handsomest bar.
import random
import ../rules/bands
import ../rules/order { Order }
import ../rules/steel { Bar }
import ../rules/temper { Temper }
import ../words/dictionary { Word }

const candidate_count = 80

// The same seed always gives the same order.
pub fn order(seed: Int, word_count: Size) -> Order {
  words = dictionary.everyday_words()
  var rng = random.new(seed), candidates = List<Order>()
  while candidates.size < candidate_count {
    candidate = Order(rng.sample(words, word_count))
    if is_fair(candidate) { candidates.push(candidate) }
  }

  candidates.max_by(candidate => appeal(candidate.sample.pattern())) else panic("no candidates")
}

// Nobody orders gray steel, and a word that changes no color would only pad out the par.
fn is_fair(candidate: Order) -> Bool {
  var bar = Bar()
  for word in candidate.recipe {
    next = bar.after(word.text)
    if next.pattern() == bar.pattern() { return false }
    bar = next
  }

  not bar.pattern().has(:gray)
}

// Customers like many colors, and after that they like a few wide bands.
fn appeal(pattern: [Temper]) -> (Int, Int) {
  color_count = Temper.all.count(color => pattern.has(color))
  (color_count, -bands.of(pattern).size)
}
