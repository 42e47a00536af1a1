// One attempt at an order: the words played so far, the bar that they've made, and its grade.
import ../words/dictionary { Word }
import ./order { Order, outcome }
import ./steel { Bar, Place, segment_count }

// A bar with no more than this many wrong letters still earns a star.
pub const near_miss = 3

pub type Stars = Int where 0 <= it <= 3

// How a segment's color stands to the one that was ordered.
pub type Fit = under | matched | over

pub fn fits(bar: Bar, sample: Bar) -> List<Fit> {
  claim result.size == segment_count
  claim every place: Place {
    (result[place] == :matched) == (bar.temper(place) == sample.temper(place))
      and (result[place] == :over) == (Int(bar.temper(place)) > Int(sample.temper(place)))
  }

  List.filled_by(segment_count, place => {
    (made, wanted) = (Int(bar.temper(place)), Int(sample.temper(place)))
    if made < wanted { Fit.under } else if made > wanted { Fit.over } else { Fit.matched }
  })
}

// The order isn't matched until the last of these words, if it's matched at all.
pub spec fn stops_at_match(order: Order, words: [Word]) -> Bool {
  every turn in 0..words.size {
    any place: Place {
      outcome(words[..turn]).temper(place) != order.sample.temper(place)
    }
  }
}

// Whether the order has had a hint, or had the customer's words opened, and if so, whether that was
// before or after this bar was finished.
pub type Help = unused | before_finish | after_finish

pub type Job {
  pub readonly order: Order,
  pub readonly played: List<Word> = [],
  pub readonly bar: Bar,
  pub readonly help: Help,
  // What's left of the way that a hint began. Searching afresh at each step might lose it.
  pub readonly way: List<Word> = [],
  is_handed_over: Bool = false,
}
  // Nothing but the played words ever touches the bar.
  claim identical(@bar, outcome(@played))
  // No word is played after a match.
  claim stops_at_match(@order, @played)
  // Help counts against any bar that isn't finished yet.
  claim @help != :after_finish
    or @is_handed_over
    or every place: Place { @bar.temper(place) == @order.sample.temper(place) }
  // A hint's way ends in a perfect match, and has been paid for.
  claim @way.is_empty() or (@order.is_made_by(@played + @way) and @help == :before_finish)
  // A finished job has none.
  claim @way.is_empty() or not (@is_handed_over or @order.is_made_by(@played))
  // Whatever is done to a job, it keeps its order, its words, its help and its colors.
  claim every method {
    identical(@order, old @order) and @played.starts_with(old @played)
  }
  claim every method { old @help == :unused or @help == old @help }
  claim every method {
    every place: Place { Int(@bar.temper(place)) >= Int((old @bar).temper(place)) }
  }
  // A finished job stays finished, takes no more words, and isn't marked down for later help.
  claim every method {
    if old @is_finished() {
      @is_finished()
        and @played == old @played
        and (@help == :before_finish) == (old @help == :before_finish)
    }
  }

pub fn Job.new(take order: Order, is_helped: Bool = false) -> Job {
  claim identical(result.order, order) and result.played.is_empty() and not result.is_handed_over
  claim result.help == if is_helped { Help.before_finish } else { Help.unused }
  claim result.way.is_empty()

  Job { order, bar: Bar(), help: if is_helped { :before_finish } else { :unused } }
}

// Whether the order has had help, which every later bar on it starts with.
pub fn Job.has_had_help(self) -> Bool { @help != :unused }

pub fn Job.fits(self) -> List<Fit> { fits(@bar, @order.sample) }

spec fn Job.letters_off(self) -> Int {
  range_list(0, segment_count).count(place => @bar.temper(place) != @order.sample.temper(place))
}

pub fn Job.matched_count(self) -> Int {
  claim result == segment_count - @letters_off()

  @fits().count(fit => fit == :matched)
}

pub fn Job.is_match(self) -> Bool {
  claim result == every place: Place { @bar.temper(place) == @order.sample.temper(place) }

  @fits().all(fit => fit == :matched)
}

// A job ends by itself at a perfect match, since another word could only spoil it.
pub fn Job.is_finished(self) -> Bool {
  claim result
    == (@is_handed_over or every place: Place { @bar.temper(place) == @order.sample.temper(place) })

  @is_handed_over or @is_match()
}

pub fn Job.play(edit self, word: Word) {
  claim @help == old @help and @is_handed_over == old @is_handed_over
  claim if old @is_finished() { identical(self, old self) } else { @played == old @played + [word] }

  // A hint's word finishes the bar, or leaves a shorter way to go.
  claim if old @way.first() == word {
    @is_match() or (@way == (old @way)[1..] and not @way.is_empty())
  }

  if @is_finished() { return }
  @bar = @bar.after(word.text)
  @played.push(word)
  is_on_way = @way.first() == word and @bar.pattern() != @order.sample.pattern()
  if is_on_way { _ = @way.remove(0) } else { @way.clear() }
}

// A new job, once these words have been tried on it, one after another.
pub fn Job.after_words(order: Order, words: [Word], is_helped: Bool = false) -> Job {
  claim identical(result.order, order) and not result.is_handed_over and result.way.is_empty()
  claim result.help == if is_helped { Help.before_finish } else { Help.unused }
  claim words.starts_with(result.played) and (result.is_match() or result.played == words)
  claim if stops_at_match(order, words) { result.played == words }

  // Every order can be matched by the steps that a player has, and can earn all three stars.
  claim if words == order.recipe { result.is_match() and (is_helped or result.stars() == 3) }

  var job = Job(order, is_helped: is_helped)
  for turn, word in words {
    invariant identical(job.order, order) and not job.is_handed_over and job.way.is_empty()
    invariant job.help == if is_helped { Help.before_finish } else { Help.unused }
    invariant words.starts_with(job.played) and (job.is_match() or job.played.size == turn)

    job.play(word)
  }

  job
}

pub fn Job.note_help(edit self) {
  claim @has_had_help()
  claim identical(@played, old @played) and @is_finished() == old @is_finished()

  if @has_had_help() { return }
  @help = if @is_finished() { :after_finish } else { :before_finish }
}

// Takes a hint's way, from a search or from saved text, if it does finish the bar.
pub fn Job.note_way(edit self, way: [Word]) {
  claim if not old @is_finished() and @order.is_made_by(@played + way) {
    identical(self, Job { ..old self, way, help: :before_finish }) and not way.is_empty()
  } else {
    identical(self, old self)
  }

  if way.is_empty() or @is_finished() { return }
  if Order(@played + way).sample.pattern() != @order.sample.pattern() { return }
  @note_help()
  @way = way
}

pub fn Job.hand_over(edit self) {
  claim @is_handed_over
  claim identical(@played, old @played) and @help == old @help

  @is_handed_over = true
  @way.clear()
}

// Whether some colored stretch of the order has been made. A blank bar is only a few letters away
// from a small order, and shouldn't be paid for.
fn Job.has_matched_color(self) -> Bool {
  for place, fit in @fits() {
    if fit == :matched and @bar.temper(place) != :bare { return true }
  }

  false
}

pub fn Job.stars(self) -> Stars {
  claim (result >= 2) == @is_match()
  claim (result == 3) == (@is_match() and @played.size <= @order.par() and @help != :before_finish)
  claim (result == 1)
    == (1 <= @letters_off() <= near_miss and any place: Place {
      @bar.temper(place) != :bare and @bar.temper(place) == @order.sample.temper(place)
    })

  // Nobody is paid for a bar that they haven't touched, if any color was ordered.
  claim if @played.is_empty() and not @is_match() { result == 0 }

  if @is_match() {
    return if @played.size <= @order.par() and @help != :before_finish { 3 } else { 2 }
  }

  if segment_count - @matched_count() <= near_miss and @has_matched_color() { 1 } else { 0 }
}

// Every order can be matched, by playing its recipe.
pub proof fn recipe_matches(job: Job) {
  claim if identical(job.played, job.order.recipe) { job.is_match() }
}
