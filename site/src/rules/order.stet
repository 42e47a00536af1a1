// A customer's order, which is a pattern of colors that real words are known to make.
import ../words/dictionary { Word }
import ./steel { Bar, Place }

// What a fresh bar becomes when these words are played on it, one after another.
pub spec fn outcome(words: [Word]) -> Bar {
  last = words.last() else return Bar()
  outcome(words[..words.size - 1]).after(last.text)
}

pub type Order { pub readonly recipe: List<Word>, pub readonly sample: Bar }
  // Every order is made by playing real words.
  claim identical(@sample, outcome(@recipe))

pub fn Order.new(recipe: [Word]) -> Order {
  claim result.recipe == recipe

  var sample = Bar()
  for turn, word in recipe {
    // The sample is what the words so far have made.
    invariant identical(sample, outcome(recipe[..turn]))

    sample = sample.after(word.text)
  }

  Order { recipe, sample }
}

// These words, played on a fresh bar, give every letter its ordered color.
pub spec fn Order.is_made_by(self, words: [Word]) -> Bool {
  every place: Place { outcome(words).temper(place) == @sample.temper(place) }
}

// Finding the very words of the recipe would be too much to ask, so par allows half as many again.
pub fn Order.par(self) -> Int {
  claim 3 * @recipe.size <= 2 * result <= 3 * @recipe.size + 1

  @recipe.size + @recipe.size.ceil_div(2)
}
