import ../rules/helpers { job_after, words }

const astronomer = Ticket.book(:astronomer)

test "only a finished job earns stars, and a fresh bar keeps them" {
  var book = Ledger(), work = job_after("moon", "moons")
  book.record(astronomer, work)
  expect book.best(astronomer) == 0
  work.hand_over()
  book.record(astronomer, work)
  expect book.best(astronomer) == 1
  book.record(astronomer, job_after("moon", ""))
  expect book.best(astronomer) == 1 and book.best(:book(:farmer)) == 0
}

test "a job resumes as it was left" (was_hinted: Bool, was_handed_over: Bool) {
  var book = Ledger(), work = job_after("moon", "no mom")
  if was_hinted { work.note_hint() }
  if was_handed_over { work.hand_over() }
  book.record(astronomer, work)
  expect json.decode<Ledger>(json.encode(book)).resume(astronomer) == work
}

test "the book goes round to its front, until nobody is waiting" {
  var book = Ledger()
  expect book.next_waiting(:book(:knight)) == Ticket.book(:queen)
  expect book.next_waiting(:book(:queen)) == astronomer
  expect book.next_waiting(:walk_in(7)) == astronomer
  for customer in Customer.all {
    book.record(:book(customer), job_after(customer.recipe, customer.recipe))
  }

  expect book.next_waiting(astronomer) is none
}

test "the best stars rise with a better bar, and stay after a worse one" {
  var book = Ledger(), bests = List<Int>()
  for played in ["zoo", "moons", "moon", "moons", "zoo"] {
    var work = job_after("moon", played)
    work.hand_over()
    book.record(astronomer, work)
    bests.push(book.best(astronomer))
  }

  expect bests == [0, 1, 3, 3, 3]
}

test "only a bar that's been started and not finished is listed as unfinished" {
  var book = Ledger()
  for number in 1..=4 { book.apply(:walk_in(number), :fire(words("station")[0])) }
  book.apply(:walk_in(1), :take_fresh_bar)
  book.apply(:walk_in(2), :hand_over)
  book.apply(:walk_in(3), :fire(words("regress")[0]))
  book.apply(:walk_in(5), :open)
  expect book.unfinished() == [:walk_in(4)]
}
