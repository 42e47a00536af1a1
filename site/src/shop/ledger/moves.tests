import ../../rules/helpers { job_after, picked_index, stretch_of, strokes, words }
import ../../rules/piece
import ../../rules/steel { Bar }
import ../generated_tickets { GeneratedTicket }

type Move = fire_answer | hint | hand_over | open_recipe | take_fresh_bar

data Modeled { has_had_help: Bool = false, grade: Int? = none, best: Int = 0 }

test "every grade agrees with a plain model of help" (moves: List<(Bool, Move)>) {
  var book = Ledger(), models = [Modeled {}, Modeled {}]
  for (is_farmer, move) in moves {
    at = if is_farmer { 1 } else { 0 }
    book.apply(slips[at], match move {
      :fire_answer => :fire(slips[at].order().recipe[0])
      :hint => :ask_for_hint(none)
      :hand_over => :hand_over
      :open_recipe => :open_recipe
      :take_fresh_bar => :take_fresh_bar
    })

    edit model = models[at]
    is_open = model.grade is none
    match move {
      :fire_answer => if is_open {
        model.grade = if model.has_had_help { 2 } else { 3 }
      }
      :hand_over => if is_open { model.grade = 0 }
      :hint => if is_open { model.has_had_help = true }
      :open_recipe => model.has_had_help = true
      :take_fresh_bar => model.grade = none
    }

    model.best = max(model.best, model.grade else 0)
    reload(edit book)
    for i, expected in models {
      work = book.resume(slips[i])
      expect (if work.is_finished() { some(Int(work.stars())) } else { none }) == expected.grade
      expect book.best(slips[i]) == expected.best
    }
  }
}

test "a word isn't fired if the wipe before it is refused" {
  var book = Ledger()
  book.apply(astronomer, :fire(words("no")[0]))
  expect book.apply(astronomer, :wipe_and_fire(stretch_of("A"), words("moon")[0])) == Refusal.cold
  expect book.resume(astronomer) == job_after("moon", "no")
  expect book.apply(astronomer, :wipe_and_fire(stretch_of("M-P"), words("moon")[0])) is none
  expect book.best(astronomer) == 3
}

type Reach = Int where 0 <= it <= 6
type RagMove = fire(u8) | wipe(Place, Reach, then_fire: u8?) | take_fresh_bar

// The rules of the steel and the rag, on plain numbers. It calls none of the code that it checks.
data PlainBar {
  heat: List<Int> = List.filled(26, 0),
  peak: List<Int> = List.filled(26, 0),
  words: Int = 0,
  wipes_left: Int = 3,
}

fn PlainBar.fire(edit self, word: Str) {
  for letter in word.bytes {
    place = Int(letter - 'a')
    for near in max(place - 1, 0)..=min(place + 1, 25) {
      @heat[near] += if near == place { 30 } else { 10 }
    }
  }

  hot = copy @heat
  for place in 0..26 {
    @heat[place] = (hot[max(place - 1, 0)] + 3 * hot[place] + hot[min(place + 1, 25)]) / 10
    @peak[place] = max(@peak[place], max(hot[place], @heat[place]))
  }

  @words += 1
}

fn PlainBar.wipe(edit self, first: Int, last: Int) -> Bool {
  if last - first + 1 > 5 or @heat[first..=last].sum() == 0 or @wipes_left == 0 { return false }
  @heat[first..=last].fill(0)
  @wipes_left -= 1
  true
}

test "words, wipes and fresh bars agree with a plain model, with a reload at each step" (
  moves: List<RagMove>,
) {
  // None of these can finish the knight's order.
  (knight, listed) = (Ticket.book(:knight), words("castle zebra monsoon jug"))
  var book = Ledger(), model = PlainBar {}
  for move in moves {
    match move {
      :fire(pick) => {
        book.apply(knight, :fire(listed[pick % 4]))
        model.fire(listed[pick % 4].text)
      }
      :wipe(first, reach, then_fire) => {
        stretch = Stretch { first, last: min(first + reach, 25) }
        is_wiped = model.wipe(first, stretch.last)
        var step = Step.wipe(stretch)
        if then_fire is some(pick) {
          step = :wipe_and_fire(stretch, listed[pick % 4])
          if is_wiped { model.fire(listed[pick % 4].text) }
        }

        expect (book.apply(knight, step) is none) == is_wiped
      }
      :take_fresh_bar => {
        book.apply(knight, :take_fresh_bar)
        model = PlainBar {}
      }
    }

    reload(edit book)
    work = book.resume(knight)
    expect model == PlainBar {
      heat: work.bar.segments.map(segment => segment.heat),
      peak: work.bar.segments.map(segment => segment.peak),
      words: work.word_count(),
      wipes_left: work.wipes_left(),
    }
  }
}

fn ask_for_hint(edit book: Ledger, slip: Ticket) {
  book.apply(slip, :ask_for_hint(none))
  work = book.resume(slip)
  if hint.needs_search(work) { book.apply(slip, :ask_for_hint(hint.look(work))) }
}

test "once a hint has offered a word, hints alone end in a match, with a reload at each step" (
  generated: GeneratedTicket,
  pick: u16,
) {
  set_time_limit(120s)
  slip = generated.ticket()
  (order, listed) = (slip.order(), dictionary.all_words())
  start = picked_index(pick, listed.size)
  harmless = (listed[start..] + listed[..start]).first_where(
    word => not Bar().after(word.text).is_overheated(order.sample.pattern())
  )
  var book = Ledger()
  book.apply(slip, :fire(harmless else panic("the recipe's first word is harmless")))
  ask_for_hint(edit book, slip)
  promised = book.resume(slip).way.count(made => made is :word(_))
  for _ in 0..promised {
    // A friend's last words may have changed no color.
    if slip is :friend(_) and book.resume(slip).is_match() { break }
    offered = hint.offer(book.resume(slip)) else panic("the way goes on")
    book.apply(slip, Step.firing(offered.word, offered.mark))
    reload(edit book)
    ask_for_hint(edit book, slip)
  }

  if promised > 0 {
    expect book.resume(slip).stars() == 2
  } else {
    expect not book.resume(slip).has_had_help()
  }
}

test "hints stop at the match, though the friend played on past it" {
  slip =
    Ticket.friend(piece.made_by(words("retiring retiring aback retiring")) else panic("it's fit"))
  var book = Ledger()
  for word in words("retiring retiring aback") {
    ask_for_hint(edit book, slip)
    expect hint.offer(book.resume(slip))?.word == word
    book.apply(slip, :fire(word))
  }

  expect book.best(slip) == 2 and book.resume(slip).way.is_empty()
}

test "a saved way is kept to if it finishes the bar, and is otherwise replaced" {
  (saved, offered) = each(("mono", "mono"), ("zoo", "moon"), ("mnoo", "moon"), ("wipe A-E", "moon"))
  var book = from_text(json.fill(`{"entries":{"astronomer":{"was_hinted":true,"way":[?]}}}`, saved))
    else panic("that's a ledger")
  ask_for_hint(edit book, astronomer)
  expect book.resume(astronomer).way == strokes(offered)
}

test "hints keep to a long way with wipes, whether those go by Wipe or by Fire" {
  set_time_limit(120s)
  (number, start, wipes) =
    each((109, "rudest", 1), (170, "fruit", 2), (319, "roses", 2), (623, "perils", 2))
  (slip, wipes_first) = (Ticket.walk_in(number), each(false, true))
  var book = Ledger()
  book.apply(slip, :fire(words(start)[0]))
  ask_for_hint(edit book, slip)
  promised = book.resume(slip).way
  while hint.offer(book.resume(slip)) is some(offered) {
    var step = Step.firing(offered.word, offered.mark)
    if wipes_first and offered.mark is some(stretch) { step = :wipe(stretch) }
    expect book.apply(slip, step) is none
    reload(edit book)
    ask_for_hint(edit book, slip)
  }

  expect book.resume(slip).played == strokes(start) + promised
  expect book.resume(slip).wipe_count() == wipes and book.best(slip) == 2
}
