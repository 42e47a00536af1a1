// Makes up orders, by playing random words and keeping the handsomest bar.
import random
import ../rules/bands
import ../rules/order { Order, outcome, stops_at_match }
import ../rules/steel { Bar, Place }
import ../rules/temper { Temper }
import ../words/dictionary { Word }

const candidate_count = 80

// The order has some color and no gray, and isn't finished before its last word.
pub spec fn is_worth_making(made: Order) -> Bool {
  stops_at_match(made, made.recipe)
    and (any place: Place { made.sample.temper(place) != :bare })
    and every place: Place { made.sample.temper(place) != :gray }
}

// The same seed always gives the same order.
pub fn order(seed: Int, word_count: Size) -> Order {
  claim is_worth_making(result)

  words = dictionary.everyday_words()
  var rng = random.new(seed), candidates = List<Order>()
  while candidates.size < candidate_count {
    invariant every kept in candidates { is_worth_making(kept) }

    candidate = Order(rng.sample(words, word_count))
    if is_fair(candidate) { candidates.push(candidate) }
  }

  candidates.max_by(candidate => appeal(candidate.sample.pattern())) else panic("no candidates")
}

// Nobody orders gray steel, and a word that changes no color would only pad out the par.
fn is_fair(candidate: Order) -> Bool {
  claim if result { is_worth_making(candidate) }

  var bar = Bar()
  for turn, word in candidate.recipe {
    invariant identical(bar, outcome(candidate.recipe[..turn]))
    invariant every earlier in 0..turn {
      any place: Place {
        Int(outcome(candidate.recipe[..earlier]).temper(place)) < Int(bar.temper(place))
      }
    }

    next = bar.after(word.text)
    if next.pattern() == bar.pattern() { return false }
    bar = next
  }

  not candidate.recipe.is_empty() and not bar.pattern().has(:gray)
}

// Customers like many colors, and after that they like a few wide bands.
fn appeal(pattern: [Temper]) -> (Int, Int) {
  color_count = Temper.all.count(color => pattern.has(color))
  (color_count, -bands.of(pattern).size)
}
