// One attempt at an order: the words played so far, the bar that they've made, and its grade.
import ../words/dictionary { Word }
import ./order { Order, outcome }
import ./steel { Bar, Place, segment_count }

// A bar with no more than this many wrong letters still earns a star.
pub const near_miss = 3

pub type Stars = Int where 0 <= it <= 3

// How a segment's color stands to the one that was ordered.
pub type Fit = under | matched | over

pub fn fits(bar: Bar, sample: Bar) -> List<Fit> {
  claim result.size == segment_count
  claim every place: Place {
    (result[place] == :matched) == (bar.temper(place) == sample.temper(place))
      and (result[place] == :over) == (Int(bar.temper(place)) > Int(sample.temper(place)))
  }

  List.filled_by(segment_count, place => {
    (made, wanted) = (Int(bar.temper(place)), Int(sample.temper(place)))
    if made < wanted { Fit.under } else if made > wanted { Fit.over } else { Fit.matched }
  })
}

// The order isn't matched until the last of these words, if it's matched at all.
pub spec fn stops_at_match(order: Order, words: [Word]) -> Bool {
  every turn in 0..words.size {
    any place: Place {
      outcome(words[..turn]).temper(place) != order.sample.temper(place)
    }
  }
}

pub type Job {
  pub readonly order: Order,
  pub readonly played: List<Word> = [],
  pub readonly bar: Bar,
  pub readonly was_hinted: Bool = false,
  is_handed_over: Bool = false,
}
  // Nothing but the played words ever touches the bar.
  claim identical(@bar, outcome(@played))
  // No word is played after a match.
  claim stops_at_match(@order, @played)
  // Whatever is done to a job, it keeps its order, its words, its hint and its colors.
  claim every method {
    identical(@order, old @order) and @played.starts_with(old @played)
  }
  claim every method { @was_hinted or not old @was_hinted }
  claim every method {
    every place: Place { Int(@bar.temper(place)) >= Int((old @bar).temper(place)) }
  }
  // A finished job stays finished, and takes no more words.
  claim every method {
    if old @is_finished() { @is_finished() and @played == old @played }
  }

pub fn Job.new(take order: Order) -> Job {
  claim identical(result.order, order) and result.played.is_empty()
  claim not result.was_hinted and not result.is_handed_over

  Job { order, bar: Bar() }
}

pub fn Job.fits(self) -> List<Fit> { fits(@bar, @order.sample) }

spec fn Job.letters_off(self) -> Int {
  range_list(0, segment_count).count(place => @bar.temper(place) != @order.sample.temper(place))
}

pub fn Job.matched_count(self) -> Int {
  claim result == segment_count - @letters_off()

  @fits().count(fit => fit == :matched)
}

pub fn Job.is_match(self) -> Bool {
  claim result == every place: Place { @bar.temper(place) == @order.sample.temper(place) }

  @fits().all(fit => fit == :matched)
}

// A job ends by itself at a perfect match, since another word could only spoil it.
pub fn Job.is_finished(self) -> Bool {
  claim result
    == (@is_handed_over or every place: Place { @bar.temper(place) == @order.sample.temper(place) })

  @is_handed_over or @is_match()
}

pub fn Job.play(edit self, word: Word) {
  claim @was_hinted == old @was_hinted and @is_handed_over == old @is_handed_over
  claim if old @is_finished() { identical(self, old self) } else { @played == old @played + [word] }

  if @is_finished() { return }
  @bar = @bar.after(word.text)
  @played.push(word)
}

// A new job, once these words have been tried on it, one after another.
pub fn Job.after_words(order: Order, words: [Word]) -> Job {
  claim identical(result.order, order) and not result.was_hinted and not result.is_handed_over
  claim words.starts_with(result.played) and (result.is_match() or result.played == words)
  claim if stops_at_match(order, words) { result.played == words }

  // Every order can be matched by the steps that a player has, and can earn all three stars.
  claim if words == order.recipe { result.is_match() and result.stars() == 3 }

  var job = Job(order)
  for turn, word in words {
    invariant identical(job.order, order) and not job.was_hinted and not job.is_handed_over
    invariant words.starts_with(job.played) and (job.is_match() or job.played.size == turn)

    job.play(word)
  }

  job
}

pub fn Job.note_hint(edit self) {
  claim @was_hinted
  claim identical(@played, old @played) and @is_handed_over == old @is_handed_over

  @was_hinted = true
}

pub fn Job.hand_over(edit self) {
  claim @is_handed_over
  claim identical(@played, old @played) and @was_hinted == old @was_hinted

  @is_handed_over = true
}

// Whether some colored stretch of the order has been made. A blank bar is only a few letters away
// from a small order, and shouldn't be paid for.
fn Job.has_matched_color(self) -> Bool {
  for place, fit in @fits() {
    if fit == :matched and @bar.temper(place) != :bare { return true }
  }

  false
}

pub fn Job.stars(self) -> Stars {
  claim (result >= 2) == @is_match()
  claim (result == 3) == (@is_match() and @played.size <= @order.par() and not @was_hinted)
  claim (result == 1)
    == (1 <= @letters_off() <= near_miss and any place: Place {
      @bar.temper(place) != :bare and @bar.temper(place) == @order.sample.temper(place)
    })

  // Nobody is paid for a bar that they haven't touched, if any color was ordered.
  claim if @played.is_empty() and not @is_match() { result == 0 }

  if @is_match() {
    return if @played.size <= @order.par() and not @was_hinted { 3 } else { 2 }
  }

  if segment_count - @matched_count() <= near_miss and @has_matched_color() { 1 } else { 0 }
}

// Every order can be matched, by playing its recipe.
pub proof fn recipe_matches(job: Job) {
  claim if identical(job.played, job.order.recipe) { job.is_match() }
}
