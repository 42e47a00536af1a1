import ../../rules/helpers { job_after, words }
import ../../rules/piece

test "the book goes round to its front, until nobody is waiting" {
  var book = Ledger()
  expect book.next_waiting(:book(:knight)) == Ticket.book(:queen)
  expect book.next_waiting(:book(:queen)) == astronomer
  expect book.next_waiting(:walk_in(7)) == astronomer
  for customer in Customer.all {
    book.record(:book(customer), job_after(customer.recipe, customer.recipe))
  }

  expect book.next_waiting(astronomer) is none
}

test "only a bar that's been started and not finished is listed as unfinished" {
  var book = Ledger()
  for number in 1..=4 { book.apply(:walk_in(number), :fire(words("station")[0])) }
  book.apply(:walk_in(1), :take_fresh_bar)
  book.apply(:walk_in(2), :hand_over)
  book.apply(:walk_in(3), :fire(words("regress")[0]))
  book.apply(:walk_in(5), :open)
  expect book.unfinished() == [:walk_in(4)]
}

type Visit = open | fire_miss | fire_answer | hand_over | take_fresh_bar

test "the list has each unfinished piece that's been opened, and each other bar that's under way" (
  visits: List<(u8, Visit)>,
) {
  set_time_limit(120s)
  pieces =
    ["moon", "feed"].map(word => Ticket.friend(piece.made_by(words(word)) else panic("it's fit")))
  choices = pieces + [Ticket.book(:banker)]
  var book = Ledger(), is_due = Map<Text, Bool>()
  for (pick, visit) in visits {
    slip = choices[pick % 3]
    book.apply(slip, match visit {
      :open => :open
      :fire_miss => :fire(words("jig")[0])
      :fire_answer => :fire(slip.order().recipe[0])
      :hand_over => :hand_over
      :take_fresh_bar => :take_fresh_bar
    })

    reload(edit book)
    work = book.resume(slip)
    is_due[slip.code()] = not work.is_finished() and (slip is :friend(_) or work.word_count() > 0)
    expect book.unfinished().map(listed => listed.code())
      == is_due.keys().filter(code => is_due[code])
  }
}

test "a friend's piece whose entry has a refused wipe is listed, since it starts afresh" {
  entry = `{"played":["wipe A-E"],"is_finished":` + each("true", "false") + "}"
  book = from_text(`{"entries":{"f-6d6f6f6e-z":` + entry + "}}") else panic("that's a ledger")
  expect book.unfinished().map(listed => listed.code()) == ["f-6d6f6f6e-z"]
}
