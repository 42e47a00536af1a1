// A customer's order, which is a pattern of colors that real words are known to make.
import ../words/dictionary { Word }
import ./steel { Bar, Place }

// What a fresh bar becomes when these words are played on it, one after another.
pub spec fn outcome(words: [Word]) -> Bar {
  last = words.last() else return Bar()
  outcome(words[..words.size - 1]).after(last.text)
}

pub type Order { pub readonly recipe: List<Word>, pub readonly sample: Bar }
  // Every order is made by playing real words.
  claim identical(@sample, outcome(@recipe))

pub fn Order.new(recipe: [Word]) -> Order {
  claim result.recipe == recipe

  var sample = Bar()
  for turn, word in recipe {
    // The sample is what the words so far have made.
    invariant identical(sample, outcome(recipe[..turn]))

    sample = sample.after(word.text)
  }

  Order { recipe, sample }
}

// The order isn't matched until the last of these words, if it's matched at all.
pub spec fn stops_at_match(order: Order, words: [Word]) -> Bool {
  every turn in 0..words.size {
    any place: Place {
      outcome(words[..turn]).temper(place) != order.sample.temper(place)
    }
  }
}

// Finding the very words of the recipe would be too much to ask, so par allows half as many again.
pub fn Order.par(self) -> Int {
  claim 3 * @recipe.size <= 2 * result <= 3 * @recipe.size + 1

  @recipe.size + @recipe.size.ceil_div(2)
}
