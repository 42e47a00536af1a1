// One attempt at an order: the words and wipes so far, the bar that they've made, and its grade.
import ./order { Order }
import ./rag { Refusal, wipes_per_bar }
import ./steel { Bar, Pattern, Place, Stretch, segment_count }
import ./stroke { Stroke, can_be_played, fills, is_way, worked }

// A bar with no more than this many wrong letters still earns a star.
pub const near_miss = 3

pub type Stars = Int where 0 <= it <= 3

// How a segment's color stands to the one that was ordered.
pub type Fit = under | matched | over

pub fn fits(bar: Bar, sample: Bar) -> List<Fit> {
  claim result.size == segment_count
  claim every place: Place {
    (result[place] == :matched) == (bar.temper(place) == sample.temper(place))
      and (result[place] == :over) == (Int(bar.temper(place)) > Int(sample.temper(place)))
  }

  List.filled_by(segment_count, place => {
    (made, wanted) = (Int(bar.temper(place)), Int(sample.temper(place)))
    if made < wanted { Fit.under } else if made > wanted { Fit.over } else { Fit.matched }
  })
}

// Whether the order has had a hint, or had the customer's words opened, and if so, whether that was
// before or after this bar was finished.
pub type Help = unused | before_finish | after_finish

pub type Job {
  pub readonly order: Order,
  pub readonly played: List<Stroke> = [],
  pub readonly bar: Bar,
  pub readonly help: Help,
  // What's left of the way that a hint began. Searching afresh at each step might lose it.
  pub readonly way: List<Stroke> = [],
  is_handed_over: Bool = false,
}
  // Nothing but the played words and wipes ever touches the bar.
  claim identical(@bar, worked(@played))
  // Nothing is played after a match, and nor is a wipe that the rag refuses.
  claim can_be_played(@order, @played)
  // No bar ever has more than three wipes.
  claim @played.count(made => made is :wipe(_)) <= 3
  // Help counts against any bar that isn't finished yet.
  claim @help != :after_finish
    or @is_handed_over
    or every place: Place { @bar.temper(place) == @order.sample.temper(place) }
  // A hint's way ends in a perfect match, and has been paid for.
  claim @way.is_empty() or (is_way(@order, @played, @way) and @help == :before_finish)
  // A finished job has none.
  claim @way.is_empty() or not (@is_handed_over or fills(@order, @played))
  // Whatever is done to a job, it keeps its order, its strokes, its help and its colors.
  claim every method {
    identical(@order, old @order) and @played.starts_with(old @played)
  }
  claim every method { old @help == :unused or @help == old @help }
  claim every method {
    every place: Place { Int(@bar.temper(place)) >= Int((old @bar).temper(place)) }
  }
  // A finished job stays finished, takes no more strokes, and isn't marked down for later help.
  claim every method {
    if old @is_finished() {
      @is_finished()
        and @played == old @played
        and (@help == :before_finish) == (old @help == :before_finish)
    }
  }

pub fn Job.new(take order: Order, is_helped: Bool = false) -> Job {
  claim identical(result.order, order) and result.played.is_empty() and not result.is_handed_over
  claim result.help == if is_helped { Help.before_finish } else { Help.unused }
  claim result.way.is_empty()

  Job { order, bar: Bar(), help: if is_helped { :before_finish } else { :unused } }
}

// Whether the order has had help, which every later bar on it starts with.
pub fn Job.has_had_help(self) -> Bool { @help != :unused }

pub fn Job.word_count(self) -> Int {
  // A wipe isn't a word.
  claim result == @played.size - @played.count(made => made is :wipe(_))

  @played.count(made => made is :word(_))
}

pub fn Job.wipe_count(self) -> Int { stroke.wipe_count(@played) }

pub fn Job.wipes_left(self) -> Int {
  claim result >= 0 and result + @played.count(made => made is :wipe(_)) == 3

  wipes_per_bar - @wipe_count()
}

// The colors that were ordered.
pub fn Job.wanted(self) -> Pattern {
  claim every place: Place { result[place] == @order.sample.temper(place) }

  @order.sample.pattern()
}

pub fn Job.is_overheated(self) -> Bool { @bar.is_overheated(@wanted()) }

pub fn Job.fits(self) -> List<Fit> { fits(@bar, @order.sample) }

spec fn Job.letters_off(self) -> Int {
  range_list(0, segment_count).count(place => @bar.temper(place) != @order.sample.temper(place))
}

pub fn Job.matched_count(self) -> Int {
  claim result == segment_count - @letters_off()

  @fits().count(fit => fit == :matched)
}

pub fn Job.is_match(self) -> Bool {
  claim result == every place: Place { @bar.temper(place) == @order.sample.temper(place) }

  @fits().all(fit => fit == :matched)
}

// A job ends by itself at a perfect match, since another word could only spoil it.
pub fn Job.is_finished(self) -> Bool {
  claim result
    == (@is_handed_over or every place: Place { @bar.temper(place) == @order.sample.temper(place) })

  @is_handed_over or @is_match()
}

// Why this wipe can't be done now, or none if it can.
pub fn Job.refusal(self, stretch: Stretch) -> Refusal? {
  claim (result is none) == (not @is_finished() and rag.allows(@bar, @wipes_left(), stretch))

  if @is_finished() { :finished } else { rag.refusal(@bar, @wipes_left(), stretch) }
}

pub fn Job.takes(self, made: Stroke) -> Bool {
  match made {
    :word(_) => not @is_finished()
    :wipe(stretch) => @refusal(stretch) is none
  }
}

pub fn Job.play(edit self, made: Stroke) {
  claim @help == old @help and @is_handed_over == old @is_handed_over
  claim if old @takes(made) { @played == old @played + [made] } else { identical(self, old self) }

  // A hint's word or wipe finishes the bar, or leaves a shorter way to go. Any other ends the way.
  claim if (old @way).first() == made {
    @is_match() or (@way == (old @way)[1..] and not @way.is_empty())
  } else if old @takes(made) {
    @way.is_empty()
  }

  if not @takes(made) { return }
  @bar = made.made_on(@bar)
  @played.push(made)
  is_on_way = @way.first() == made and @bar.pattern() != @order.sample.pattern()
  if is_on_way { _ = @way.remove(0) } else { @way.clear() }
}

// A new job, once these strokes have been played on it, up to the first that it doesn't take.
pub fn Job.after_strokes(order: Order, strokes: [Stroke], is_helped: Bool = false) -> Job {
  claim identical(result.order, order) and not result.is_handed_over and result.way.is_empty()
  claim result.help == if is_helped { Help.before_finish } else { Help.unused }
  claim strokes.starts_with(result.played)
  claim result.played == strokes or not result.takes(strokes[result.played.size])
  claim if can_be_played(order, strokes) { result.played == strokes }

  // Every order can be matched by the steps that a player has, and can earn all three stars.
  claim if strokes == stroke.of_words(order.recipe) {
    result.is_match() and (is_helped or result.stars() == 3)
  }

  var job = Job(order, is_helped: is_helped)
  for at, made in strokes {
    invariant job.played == strokes[..at]

    if not job.takes(made) { break }
    job.play(made)
  }

  proof recipe_matches(job)
  job
}

pub fn Job.note_help(edit self) {
  claim @has_had_help()
  claim identical(@played, old @played) and @is_finished() == old @is_finished()

  if @has_had_help() { return }
  @help = if @is_finished() { :after_finish } else { :before_finish }
}

// Takes a hint's way, from a search or from saved text, if it does finish the bar.
pub fn Job.note_way(edit self, way: [Stroke]) {
  claim if not old @is_finished() and is_way(@order, @played, way) {
    identical(self, Job { ..old self, way, help: :before_finish }) and not way.is_empty()
  } else {
    identical(self, old self)
  }

  if way.is_empty() or @is_finished() { return }
  for at, made in way {
    if made is :wipe(_) and way.get(at + 1) is not some(:word(_)) { return }
  }

  if stroke.try_out(@played + way)?.pattern() != @wanted() { return }
  @note_help()
  @way = way
}

pub fn Job.hand_over(edit self) {
  claim @is_handed_over
  claim identical(@played, old @played) and @help == old @help

  @is_handed_over = true
  @way.clear()
}

// Whether some colored stretch of the order has been made. A blank bar is only a few letters away
// from a small order, and shouldn't be paid for.
fn Job.has_matched_color(self) -> Bool {
  for place, fit in @fits() {
    if fit == :matched and @bar.temper(place) != :bare { return true }
  }

  false
}

pub fn Job.stars(self) -> Stars {
  claim (result >= 2) == @is_match()
  claim (result == 3) == (@is_match() and @word_count() <= @order.par() and @help != :before_finish)
  claim (result == 1)
    == (1 <= @letters_off() <= near_miss and any place: Place {
      @bar.temper(place) != :bare and @bar.temper(place) == @order.sample.temper(place)
    })

  // Nobody is paid for a bar that they haven't touched, if any color was ordered.
  claim if @played.is_empty() and not @is_match() { result == 0 }

  if @is_match() {
    return if @word_count() <= @order.par() and @help != :before_finish { 3 } else { 2 }
  }

  if segment_count - @matched_count() <= near_miss and @has_matched_color() { 1 } else { 0 }
}

// Every order can be matched, by playing its recipe.
pub proof fn recipe_matches(job: Job) {
  claim if identical(job.played, stroke.of_words(job.order.recipe)) { job.is_match() }

  if identical(job.played, stroke.of_words(job.order.recipe)) {
    stroke.words_alone(job.order.recipe, job.played)
  }
}
